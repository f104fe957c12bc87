// The buyer's representatives record the buyer's own money, such as savings and loans.
import json { Json }
import server/http { Request, Response, SignedIn }
import server/verbs { Verbs }
import ../contract { Day, Label }
import ../money { Payment }
import ../sale { Fund }
import ../state { database }
import ./changes { change_sale }

pub fn add_routes(edit router: http.Router<Text>) {
  router.write("POST /sales/:id/funds", record)
  router.write("PUT /sales/:id/funds/:fund_id", revise)
  router.write("DELETE /sales/:id/funds/:fund_id", remove)
}

data FundDetails is Json { source: Label, amount: Payment, available_on: Day }

fn FundDetails.with_id(self, id: Str) -> Fund {
  Fund { id, source: @source, amount: @amount, available_on: @available_on }
}

fn record(caller: SignedIn<Text>, request: Request, id: Str, details: FundDetails) -> Response {
  database.write(request, caller, (state, tx) => {
    fund = details.with_id(tx.new_id())
    change_sale(edit state, tx, id, :fund, (sale, _) => sale.add_fund(fund))
  })
}

fn revise(
  caller: SignedIn<Text>,
  request: Request,
  id: Str,
  fund_id: Str,
  details: FundDetails,
) -> Response {
  database.write(request, caller, (state, tx) => {
    change_sale(edit state, tx, id, :fund, (sale, _) => sale.revise_fund(details.with_id(fund_id)))
  })
}

fn remove(caller: SignedIn<Text>, request: Request, id: Str, fund_id: Str) -> Response {
  database.write(request, caller, (state, tx) => {
    change_sale(edit state, tx, id, :fund, (sale, _) => sale.remove_fund(fund_id))
  })
}
