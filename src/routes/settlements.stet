// Agents record how each sale ends.
import json { Json }
import time { Date }
import server/http { Request, Response, SignedIn, Staff }
import server/verbs { Verbs }
import ../calendar
import ../contract { Day }
import ../sale { TerminationReason }
import ../state { database }
import ./changes { change_sale, check_allowed }

pub fn add_routes(edit router: http.Router<Text>) {
  router.write("POST /settlements", record_settlement)
  router.write("POST /sales/:id/termination", record_termination)
}

type SaleIds = List<Text>
  where 1 <= it.size <= 100 and has_no_repeats(it), "must have 1 to 100 sales, each once"

fn has_no_repeats(ids: [Text]) -> Bool {
  claim result == ids.all_distinct(id => id)

  for at, id in ids {
    if ids[..at].has(id) { return false }
  }

  true
}

// `on` is for a settlement that's entered after its day.
data Settlement is Json { sales: SaleIds, on: Day? = none }
data Settled is Json { sales: List<Text>, on: Date }

fn record_settlement(agent: Staff<Text>, request: Request, settlement: Settlement) -> Response {
  database.write(request, agent, (state, tx) => {
    ids = settlement.sales
    for id in ids { check_allowed(state, tx, id, :manage) }
    today = calendar.day_of(tx.now)
    day: Date = settlement.on else today
    state.settle(ids, day, today)
    http.json_of(200, Settled { sales: ids, on: day })
  })
}

data Termination is Json { reason: TerminationReason }

fn record_termination(
  caller: SignedIn<Text>,
  request: Request,
  id: Str,
  body: Termination,
) -> Response {
  database.write(request, caller, (state, tx) => {
    change_sale(edit state, tx, id, :manage, (sale, today) => sale.terminate(body.reason, today))
  })
}
