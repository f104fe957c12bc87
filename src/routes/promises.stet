// The vendor's representatives say what a sale will leave, and promise it toward other sales.
import json { Json }
import server/http { Request, Response, SignedIn }
import server/verbs { Verbs }
import ../money { Amount, Payment }
import ../state { database }
import ./changes { change_sale, check_allowed, reply_with_sale }

pub fn add_routes(edit router: http.Router<Text>) {
  router.write("PUT /sales/:id/proceeds", record_net)
  router.write("PUT /sales/:id/promises/:to", make_promise)
  router.write("DELETE /sales/:id/promises/:to", withdraw)
}

data NetProceeds is Json { net: Amount }

fn record_net(caller: SignedIn<Text>, request: Request, id: Str, body: NetProceeds) -> Response {
  database.write(request, caller, (state, tx) => {
    change_sale(edit state, tx, id, :promise, (sale, _) => sale.set_net_proceeds(body.net))
  })
}

data Promised is Json { amount: Payment }

// The money is the vendor's to give, and it becomes part of the other sale's funds. So the caller
// has to act for both that vendor and that buyer, who are usually the same person.
fn make_promise(
  caller: SignedIn<Text>,
  request: Request,
  id: Str,
  to: Str,
  body: Promised,
) -> Response {
  database.write(request, caller, (state, tx) => {
    check_allowed(state, tx, id, :promise)
    check_allowed(state, tx, to, :fund)
    state.promise(id, to, body.amount)
    reply_with_sale(state, tx, id)
  })
}

fn withdraw(caller: SignedIn<Text>, request: Request, id: Str, to: Str) -> Response {
  database.write(request, caller, (state, tx) => {
    check_allowed(state, tx, id, :promise)
    state.withdraw_promise(id, to)
    reply_with_sale(state, tx, id)
  })
}
