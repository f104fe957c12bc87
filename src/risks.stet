// Which sales will miss a default notice, and so may be terminated before they pay for others.
import graph
import ./forecast { Linked, Prospect }
import ./sale { Sale }

fn will_miss_notice(sale: Sale, prospect: Prospect) -> Bool {
  sale.notices.any(notice => notice.fate is :standing and not prospect.settles_by(notice.remedy_by))
}

// The sales that put the one at `start` at risk, nearest first. One of them may be that sale
// itself. Every promise counts, even one that isn't needed.
pub fn at_risk_from(chain: [Linked], prospects: [Prospect], start: Size) -> List<Size> {
  sources = graph.reachable([start], at => chain[at].links.map(link => link.from))
  sources.keys().filter(at => will_miss_notice(chain[at].sale, prospects[at]))
}
