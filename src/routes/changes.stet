// What the routes that change a sale have in common.
import error
import time { Date }
import server/http { Response }
import server/saved_state { Tx }
import ../access { Action }
import ../calendar
import ../sale { Sale }
import ../state { State }
import ../views

// Checks that the caller may take this action, makes the change, and replies with the sale. The
// change is given today's date.
pub fn change_sale(
  edit state: State,
  tx: Tx,
  id: Str,
  action: Action,
  change: fn(edit Sale, Date) fails error.Error,
) -> Response {
  var sale = access.sale(state, access.writer_for(tx), id, action)
  change(edit sale, calendar.day_of(tx.now))
  state.sales.put(id, sale)
  reply_with_sale(state, tx, id)
}

// A change that involves other rows than the sale's own begins with this, and ends with
// `reply_with_sale`.
pub fn check_allowed(state: State, tx: Tx, id: Str, action: Action) {
  _ = access.sale(state, access.writer_for(tx), id, action)
}

// The sale as the caller may now see it.
pub fn reply_with_sale(state: State, tx: Tx, id: Str, status: http.Success = 200) -> Response {
  http.json_of(status, views.sale_view(state, access.writer_for(tx), id, calendar.day_of(tx.now)))
}
