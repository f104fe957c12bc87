// The vendor's representatives allow the buyer a credit at settlement.
import json { Json }
import server/http { Request, Response, SignedIn }
import server/verbs { Verbs }
import ../money { Amount }
import ../state { database }
import ./changes { change_sale }

pub fn add_routes(edit router: http.Router<Text>) { router.write("PUT /sales/:id/credit", give) }

data Credit is Json { amount: Amount }

fn give(caller: SignedIn<Text>, request: Request, id: Str, credit: Credit) -> Response {
  database.write(request, caller, (state, tx) => {
    change_sale(edit state, tx, id, :credit, (sale, _) => sale.give_credit(credit.amount))
  })
}
