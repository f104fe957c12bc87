// The lemmas for links.stet and chains.stet.
part of state

proof fn index_misses_nothing(state: State, id: Str, found: [(Text, Sale)]) {
  require every (from, source) in found {
    identical(state.sales.row(from), some(source)) and source.proceeds.promises.has(id)
  }

  require every from: Text {
    if state.sales.row(from) is some(source) and source.proceeds.promises.has(id) {
      found.any(row => row.0 == from)
    }
  }

  require found.strictly_sorted((a, b) => a.0 < b.0)
  claim identical(found, state.promising(id))

  prove state.sales.entries().strictly_sorted((a, b) => a.0 < b.0)
  prove state.promising(id).strictly_sorted((a, b) => a.0 < b.0)

  prove every stored in state.promising(id) {
    identical(state.sales.row(stored.0), some(stored.1)) and stored.1.proceeds.promises.has(id)
  }

  same_members_sorted(found, state.promising(id), (a, b) => a.0 < b.0)
}

proof fn only_sources_pay(state: State, id: Str, day: Date, together: [Text]) {
  claim state.received_by(id, day, together)
    == state.promising(id).sum(row => paid_by(row, id, day, together))
}

proof fn settling_brings_their_proceeds(
  before: State,
  after: State,
  ids: [Text],
  id: Text,
  day: Date,
) {
  require after.has_just_settled(ids, day, before), ids.has(id)
  claim after.is_covered(id, day, []) == before.is_covered(id, day, ids)

  (was, now) = (before.sales.entries(), after.sales.entries())
  (was_keys, now_keys) = (was.map(row => row.0), now.map(row => row.0))
  prove was_keys.strictly_sorted((a, b) => a < b)
  prove now_keys.strictly_sorted((a, b) => a < b)
  prove every key in was_keys { after.sales.row(key) is not none }
  prove every key in now_keys { before.sales.row(key) is not none }
  prove every key in was_keys {
    any other in now_keys { identical(other, key) }
  }

  prove every key in now_keys {
    any other in was_keys { identical(other, key) }
  }

  same_members_sorted(was_keys, now_keys, (a, b) => a < b)
  prove was.size == now.size and every at in 0..was.size { was[at].0 == now[at].0 }
  prove every at in 0..was.size {
    identical(was[at].1.proceeds, now[at].1.proceeds)
      and now[at].1.outcome == if ids.has(was[at].0) { :settled(day) } else { was[at].1.outcome }
  }

  prove after.received_by(id, day, []) == before.received_by(id, day, ids)
}

// A gathered sale gets as much from a set of positions as the stored one does from their ids.
pub proof fn links_bring_what_is_promised(
  state: State,
  chain: [Linked],
  at: Int,
  group: [Bool],
  ids: [Text],
  day: Date,
) {
  require state.is_chain(chain), 0 <= at < chain.size, state.has_no_settlement_after(day)
  require group.size == chain.size,
    every other, linked in chain { group[other] == ids.has(linked.id) }
  require every id in ids { state.has_open(id) }
  claim chain[at].received + arriving(chain[at].links, group)
    == state.received_by(chain[at].id, day, ids)

  (linked, to) = (chain[at], chain[at].id)
  sources = state.promising(to)
  open = sources.filter(row => row.1.outcome is :open)
  settled = sources.filter(row => row.1.outcome is :settled(_))
  only_sources_pay(state, to, day, ids)
  prove has_promises_of(linked, sources, chain.map(it => it.id))
  prove every row in sources {
    paid_by(row, to, day, ids)
      == (if row.1.outcome is :open { paid_by(row, to, day, ids) } else { 0 })
        + if row.1.outcome is :settled(_) { promised(row.1, to) } else { 0 }
  }

  prove sources.sum(row => paid_by(row, to, day, ids))
    == open.sum(row => paid_by(row, to, day, ids)) + settled.sum(row => promised(row.1, to))
  prove every number, link in linked.links {
    paid_by(open[number], to, day, ids)
      == if group.get(link.from) == true { link.amount } else { 0 }
  }
}
