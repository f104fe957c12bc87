// Entering, reading and correcting sales.
import json { Json }
import time { Date }
import server/http { Request, Response, SignedIn, Staff }
import server/verbs { Verbs }
import ../access
import ../calendar
import ../contract { Contract }
import ../state { database }
import ../views { SaleState, SaleView }
import ./changes { check_allowed, reply_with_sale }

pub fn add_routes(edit router: http.Router<Text>) {
  router.write("POST /sales", enter)
  router.read("GET /sales", list)
  router.read("GET /sales/:id", show)
  router.write("PUT /sales/:id/contract", correct)
}

fn enter(agent: Staff<Text>, request: Request, contract: Contract) -> Response {
  database.write(request, agent, (state, tx) => {
    id = tx.new_id()
    state.enter(id, contract)
    reply_with_sale(state, tx, id, status: 201)
  })
}

type PageSize = Int where 1 <= it <= 200
data Wanted is http.Query { from: Text = "", limit: PageSize = 50 }

data ListedSale { id: Text, address: Text, state: SaleState, settlement_date: Date }
data SalesPage { sales: List<ListedSale>, next: Text? }
SalesPage is Json { writes_null = true }

fn list(caller: SignedIn<Text>, request: Request, wanted: Wanted) -> SalesPage {
  database.read(request, state => {
    page = access.sales(state, access.viewer_for(caller), wanted.from, wanted.limit)
    sales = page.items.map(((id, sale)) => ListedSale {
      id,
      address: sale.contract.address,
      state: views.state_of(sale),
      settlement_date: sale.due(),
    })

    SalesPage { sales, next: page.next }
  })
}

fn show(caller: SignedIn<Text>, request: Request, id: Str) -> SaleView {
  today = calendar.day_of(Clock.now())
  database.read(request, state => views.sale_view(state, access.viewer_for(caller), id, today))
}

fn correct(caller: SignedIn<Text>, request: Request, id: Str, contract: Contract) -> Response {
  database.write(request, caller, (state, tx) => {
    check_allowed(state, tx, id, :manage)
    state.correct(id, contract)
    reply_with_sale(state, tx, id)
  })
}
