// The two sides agree to a later settlement date.
import json { Json }
import server/http { Request, Response, SignedIn }
import server/verbs { Verbs }
import ../access
import ../calendar
import ../contract { Day }
import ../state { database }
import ../views
import ./changes { change_sale }

pub fn add_routes(edit router: http.Router<Text>) {
  router.write("PUT /sales/:id/extension", agree)
  router.write("DELETE /sales/:id/extension", decline)
}

data NewDate is Json { settlement_date: Day }

// Each side names the date that it agrees to, so neither can accept an offer that has just changed.
fn agree(caller: SignedIn<Text>, request: Request, id: Str, new: NewDate) -> Response {
  database.write(request, caller, (state, tx) => {
    (viewer, today) = (access.writer_for(tx), calendar.day_of(tx.now))
    var sale = access.sale(state, viewer, id, :extend)
    sale.agree_to(viewer.offer(state, id, new.settlement_date), today, it => state.maker_of(id, it))
    state.sales.put(id, sale)
    http.json_of(200, views.sale_view(state, viewer, id, today))
  })
}

// Either side may end an offer: the one withdraws it, and the other declines it.
fn decline(caller: SignedIn<Text>, request: Request, id: Str) -> Response {
  database.write(request, caller, (state, tx) => {
    change_sale(edit state, tx, id, :extend, (sale, _) => sale.end_offer())
  })
}
