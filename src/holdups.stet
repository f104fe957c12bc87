// Why a sale can't settle on time, traced back through its chain to where the trouble starts.
import graph
import json { Json }
import time { Date }
import ./forecast { Linked, Prospect }

// - `short`: that sale's buyer doesn't have enough, even if every promise to them is kept.
// - `funds_late`: they have enough, but some of their own money comes too late.
// - `due_later`: it's due after a sale that counts on its proceeds, even if both dates have passed.
// - `extended`: the same, and its date has been extended.
// - `terminated`: it was terminated, so the proceeds that it promised will never come.
pub type Reason = short | funds_late | due_later | extended | terminated

pub data Cause { sale: Text, reason: Reason }
pub Cause is Json

// The causes for the sale at `start`, nearest first. One of them may be that sale itself.
pub fn causes(chain: [Linked], prospects: [Prospect], start: Size, today: Date) -> List<Cause> {
  is_overextended = overextended(chain)
  var found = Set<Cause>()
  for at in graph.reachable([start], each_at => awaited(chain, prospects, each_at, today)) {
    if prospects[at].is_on_time() { continue }
    (linked, target) = (chain[at], chain[at].target(today))
    if prospects[at].shortfall > 0 {
      found.add(Cause { sale: linked.id, reason: :short })
    } else if linked.shortfall(target) > 0 or linked.first_chance(today) > target {
      found.add(Cause { sale: linked.id, reason: :funds_late })
    }

    for id in linked.lost { found.add(Cause { sale: id, reason: :terminated }) }
    for from in awaited(chain, prospects, at, today) {
      source = chain[from]
      if is_overextended[from] {
        found.add(Cause { sale: source.id, reason: :extended })
      } else if source.sale.due() > linked.sale.due() {
        found.add(Cause { sale: source.id, reason: :due_later })
      }
    }
  }

  found.keys()
}

// Whether each sale has been extended past the settlement date of one that it pays for. That
// doesn't depend on what day it is.
fn overextended(chain: [Linked]) -> List<Bool> {
  var found = List.filled(chain.size, false)
  for linked in chain {
    for link in linked.links {
      source = chain[link.from].sale
      if not source.extensions.is_empty() and source.due() > linked.sale.due() {
        found[link.from] = true
      }
    }
  }

  found
}

// The sales whose proceeds won't come in time for this one, unless it's on time without them.
fn awaited(chain: [Linked], prospects: [Prospect], at: Size, today: Date) -> List<Size> {
  if prospects[at].is_on_time() { return [] }
  target = chain[at].target(today)
  chain[at].links.map(link => link.from).filter(from => not prospects[from].settles_by(target))
}
