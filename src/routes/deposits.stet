// Agents record the payments toward each deposit.
import json { Json }
import server/http { Request, Response, SignedIn }
import server/verbs { Verbs }
import ../contract { Day }
import ../money { Payment }
import ../sale { Deposit }
import ../state { database }
import ./changes { change_sale }

pub fn add_routes(edit router: http.Router<Text>) {
  router.write("POST /sales/:id/deposits", record)
  router.write("DELETE /sales/:id/deposits/:deposit_id", remove)
}

data NewDeposit is Json { amount: Payment, received_on: Day }

fn record(caller: SignedIn<Text>, request: Request, id: Str, new: NewDeposit) -> Response {
  database.write(request, caller, (state, tx) => {
    deposit = Deposit { id: tx.new_id(), amount: new.amount, received_on: new.received_on }
    change_sale(edit state, tx, id, :manage, (sale, today) => sale.add_deposit(deposit, today))
  })
}

// For a payment that bounced, or was entered by mistake.
fn remove(caller: SignedIn<Text>, request: Request, id: Str, deposit_id: Str) -> Response {
  database.write(request, caller, (state, tx) => {
    change_sale(edit state, tx, id, :manage, (sale, _) => sale.remove_deposit(deposit_id))
  })
}
