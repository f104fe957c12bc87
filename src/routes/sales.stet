// Entering, reading and correcting sales.
import json { Json }
import time { Date }
import server/http { Created, Reply, Request, Response, SignedIn, Staff }
import server/verbs { Verbs }
import ../access
import ../calendar
import ../contract { Contract }
import ../state { database }
import ../views { SaleState, SaleView }

pub fn add_routes(edit router: http.Router<Text>) {
  router.write("POST /sales", enter)
  router.read("GET /sales", list)
  router.read("GET /sales/:id", show)
  router.write("PUT /sales/:id/contract", correct)
}

fn enter(agent: Staff<Text>, request: Request, contract: Contract) -> Response {
  database.write(request, agent, (state, tx) => {
    id = tx.new_id()
    state.enter(id, contract)
    Created(views.sale_view(state, access.writer_for(tx), id, calendar.day_of(tx.now))).respond()
  })
}

type PageSize = Int where 1 <= it <= 200
data Wanted is http.Query { from: Text = "", limit: PageSize = 50 }

data ListedSale { id: Text, address: Text, state: SaleState, settlement_date: Date }
data SalesPage { sales: List<ListedSale>, next: Text? }
SalesPage is Json { writes_null = true }

fn list(caller: SignedIn<Text>, request: Request, wanted: Wanted) -> SalesPage {
  database.read(request, state => {
    page = access.sales(state, access.viewer_for(caller), wanted.from, wanted.limit)
    sales = page.items.map(((id, sale)) => ListedSale {
      id,
      address: sale.contract.address,
      state: views.state_of(sale),
      settlement_date: sale.due(),
    })

    SalesPage { sales, next: page.next }
  })
}

fn show(caller: SignedIn<Text>, request: Request, id: Str) -> SaleView {
  today = calendar.day_of(Clock.now())
  database.read(request, state => views.sale_view(state, access.viewer_for(caller), id, today))
}

fn correct(caller: SignedIn<Text>, request: Request, id: Str, contract: Contract) -> Response {
  database.write(request, caller, (state, tx) => {
    viewer = access.writer_for(tx)
    _ = access.sale(state, viewer, id, :manage)
    state.correct(id, contract)
    http.json_of(200, views.sale_view(state, viewer, id, calendar.day_of(tx.now)))
  })
}
