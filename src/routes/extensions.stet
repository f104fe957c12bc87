// The two sides agree to a later settlement date.
import json { Json }
import server/http { Request, Response, SignedIn }
import server/verbs { Verbs }
import ../access
import ../calendar
import ../contract { Day }
import ../state { database }
import ./changes { change_sale, check_allowed, reply_with_sale }

pub fn add_routes(edit router: http.Router<Text>) {
  router.write("PUT /sales/:id/extension", agree)
  router.write("DELETE /sales/:id/extension", decline)
}

data NewDate is Json { settlement_date: Day }

// Each side names the date that it agrees to, so neither can accept an offer that has just changed.
fn agree(caller: SignedIn<Text>, request: Request, id: Str, new: NewDate) -> Response {
  database.write(request, caller, (state, tx) => {
    check_allowed(state, tx, id, :extend)
    state.agree_to(id, access.offer(state, tx, id, new.settlement_date), calendar.day_of(tx.now))
    reply_with_sale(state, tx, id)
  })
}

// Either side may end an offer: the one withdraws it, and the other declines it.
fn decline(caller: SignedIn<Text>, request: Request, id: Str) -> Response {
  database.write(request, caller, (state, tx) => {
    change_sale(edit state, tx, id, :extend, (sale, _) => sale.end_offer())
  })
}
