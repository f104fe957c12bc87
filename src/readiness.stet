// What an outlook says about the stored sales. Nothing here runs.
part proofs/readiness

import time { Date }
import ./forecast { Linked, can_be_kept, settled_by, timetable }
import ./outlook { Outlook, Survey }
import ./state { State, links_bring_what_is_promised }

// Whether the outlook has the status, the date and the risks that are forecast for this sale, in
// its chain as it's stored.
pub spec fn is_true(outlook: Outlook, state: State, id: Str, today: Date) -> Bool {
  opaque
  any survey: Survey {
    survey.today == today
      and state.is_chain(survey.chain)
      and any at, linked in survey.chain { linked.id == id and survey.shows(at, outlook) }
  }
}

// Whether an agent could record this sale's settlement on `day`, alone or with some others.
pub spec fn could_settle(state: State, id: Str, day: Date) -> Bool {
  any ids: List<Text> {
    ids.has(id) and ids.all_distinct(it => it) and state.can_settle(ids, day)
  }
}

// The forecast and `State.settle` are separate code, and they agree. A settlement is dated after
// today only if the clock or the time zone has been put back since.
pub proof fn outlook_agrees_with_settling(outlook: Outlook, state: State, id: Text, today: Date) {
  require is_true(outlook, state, id, today), state.has_no_settlement_after(today)

  claim (outlook.status is :ready) == could_settle(state, id, today)
  claim every day: Date {
    if day >= today and could_settle(state, id, day) {
      outlook.status is not :stuck and outlook.earliest_date <= day
    }
  }

  prove every survey: Survey {
    if survey.today == today and state.is_chain(survey.chain) {
      agrees_with_settling(survey, state)
    }
  } by {
    survey_agrees(survey, state)
  }
}
