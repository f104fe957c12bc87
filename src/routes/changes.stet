// What the routes that change one sale have in common.
import error
import time { Date }
import server/http { Request, Response, SignedIn }
import server/saved_state { Tx }
import ../access { Action }
import ../calendar
import ../sale { Sale }
import ../state { database }
import ../views

// Checks that the caller may take this action, saves the change, and replies with the sale.
pub inline fn change_sale(
  request: Request,
  caller: SignedIn<Text>,
  id: Str,
  action: Action,
  change: fn(edit Sale, edit Tx, Date) fails error.Error,
) -> Response {
  database.write(request, caller, (state, tx) => {
    (viewer, today) = (access.writer_for(tx), calendar.day_of(tx.now))
    var sale = access.sale(state, viewer, id, action)
    change(edit sale, edit tx, today)
    state.sales.put(id, sale)
    http.json_of(200, views.sale_view(state, viewer, id, today))
  })
}
