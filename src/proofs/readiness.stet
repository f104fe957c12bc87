// A settlement that would be accepted is a timetable that can be kept, and the other way round.
part of readiness

spec fn agrees_with_settling(survey: Survey, state: State) -> Bool {
  every at, linked in survey.chain {
    prospect = survey.prospects[at]
    (prospect.status is :ready) == could_settle(state, linked.id, survey.today)
      and every day: Date {
        if day >= survey.today and could_settle(state, linked.id, day) { prospect.settles_by(day) }
      }
  }
}

proof fn survey_agrees(survey: Survey, state: State) {
  require state.is_chain(survey.chain), state.has_no_settlement_after(survey.today)
  claim agrees_with_settling(survey, state)

  ready_sales_can_settle(survey, state)
  prove every day: Date {
    every ids: List<Text> {
      if day >= survey.today and state.can_settle(ids, day) {
        every at, linked in survey.chain {
          if ids.has(linked.id) { survey.prospects[at].settles_by(day) }
        }
      }
    }
  } by {
    settlement_is_foreseen(survey, state, ids, day)
  }
}

proof fn ready_sales_can_settle(survey: Survey, state: State) {
  require state.is_chain(survey.chain), state.has_no_settlement_after(survey.today)
  claim every at, linked in survey.chain {
    if survey.prospects[at].status is :ready { could_settle(state, linked.id, survey.today) }
  }

  (chain, today) = (survey.chain, survey.today)
  group = settled_by(timetable(survey.prospects), today)
  ids = ids_in(chain, group, chain.size)
  prove every at, linked in chain {
    if group[at] { state.can_settle_with(linked.id, ids, today) }
  } by {
    prove timetable(survey.prospects)[at] == today
    links_bring_what_is_promised(state, chain, at, group, ids, today)
  }
}

// The ids of the sales in `group`, among the chain's first `count`.
spec fn ids_in(chain: [Linked], group: [Bool], count: Int) -> [Text] {
  require 0 <= count <= chain.size,
    group.size == chain.size,
    chain.map(linked => linked.id).all_distinct(id => id)
  claim result.size <= count and result.all_distinct(id => id)
  claim every id in result {
    any at in 0..count { group[at] and chain[at].id == id }
  }

  claim every at in 0..chain.size { result.has(chain[at].id) == (at < count and group[at]) }

  if count == 0 { return [] }
  earlier = ids_in(chain, group, count - 1)
  if group[count - 1] { earlier + [chain[count - 1].id] } else { earlier }
}

proof fn settlement_is_foreseen(survey: Survey, state: State, ids: [Text], day: Date) {
  require state.is_chain(survey.chain), state.has_no_settlement_after(survey.today)
  require day >= survey.today, state.can_settle(ids, day)
  claim every at, linked in survey.chain {
    if ids.has(linked.id) { survey.prospects[at].settles_by(day) }
  }

  chain = survey.chain
  days = chain.map(linked => if ids.has(linked.id) { some(day) } else { none })
  prove every at, linked in chain {
    if ids.has(linked.id) { linked.can_settle(day, settled_by(days, day), survey.today) }
  } by {
    links_bring_what_is_promised(state, chain, at, settled_by(days, day), ids, day)
  }

  prove can_be_kept(chain, days, survey.today)
}
