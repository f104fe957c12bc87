// Which sales will miss a default notice, and so may be terminated before they pay for others.
import graph
import ./forecast { Linked, Prospect }
import ./sale { Sale }

pub spec fn misses_notice(sale: Sale, prospect: Prospect) -> Bool {
  any notice in sale.notices {
    notice.fate is :standing
      and (prospect.status is :stuck or prospect.settling.day > notice.remedy_by)
  }
}

// Whether each sale in `path` has been promised money by the next.
pub spec fn is_path(chain: [Linked], path: [Size]) -> Bool {
  (every at in path { at < chain.size }) and every step in 1..path.size {
    chain[path[step - 1]].links.any(link => link.from == path[step])
  }
}

// Whether `ids` has each sale that will miss a notice and whose promises lead to the one at
// `start`, and has no sale that won't miss one.
pub spec fn are_risks_to(start: Int, ids: [Text], chain: [Linked], prospects: [Prospect]) -> Bool {
  opaque
  prospects.size == chain.size
    and (every path: List<Size> {
      if path.size > 0 and path[0] == start and is_path(chain, path) {
        source = path[path.size - 1]
        ids.has(chain[source].id) or not misses_notice(chain[source].sale, prospects[source])
      }
    })
    and every id in ids {
      any at, linked in chain {
        linked.id == id and misses_notice(linked.sale, prospects[at])
      }
    }
}

fn will_miss_notice(sale: Sale, prospect: Prospect) -> Bool {
  claim result == misses_notice(sale, prospect)

  sale.notices.any(notice => notice.fate is :standing and not prospect.settles_by(notice.remedy_by))
}

// The ids of the sales that put the one at `start` at risk, nearest first. One of them may be that
// sale itself. Every promise counts, even one that isn't needed.
pub fn at_risk_from(chain: [Linked], prospects: [Prospect], start: Size) -> List<Text> {
  require prospects.size == chain.size
  claim are_risks_to(start, result, chain, prospects)

  sources = graph.reachable([Int(start)], at => chain[at].links.map(link => Int(link.from))).keys()
  prove every path: List<Size> {
    if path.size > 0 and path[0] == start and is_path(chain, path) {
      sources.has(path[path.size - 1])
    }
  } by {
    path_stays_within(sources, chain, path, path.size - 1)
  }

  sources.filter(at => will_miss_notice(chain[at].sale, prospects[at])).map(at => chain[at].id)
}

proof fn path_stays_within(sources: [Int], chain: [Linked], path: [Size], step: Int) {
  require 0 <= step < path.size, is_path(chain, path), sources.has(path[0])
  require every at in sources {
    not (0 <= at < chain.size) or every link in chain[at].links { sources.has(link.from) }
  }

  claim sources.has(path[step])

  if step > 0 { path_stays_within(sources, chain, path, step - 1) }
}
