// What the routes that change one sale have in common.
import error
import time { Date }
import server/http { Response }
import server/saved_state { Tx }
import ../access { Action }
import ../calendar
import ../sale { Sale }
import ../state { State }
import ../views

// Checks that the caller may take this action, makes the change, and replies with the sale. The
// change is given today's date.
pub fn change_sale(
  edit state: State,
  tx: Tx,
  id: Str,
  action: Action,
  change: fn(edit Sale, Date) fails error.Error,
) -> Response {
  (viewer, today) = (access.writer_for(tx), calendar.day_of(tx.now))
  var sale = access.sale(state, viewer, id, action)
  change(edit sale, today)
  state.sales.put(id, sale)
  http.json_of(200, views.sale_view(state, viewer, id, today))
}
