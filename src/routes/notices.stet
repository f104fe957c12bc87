// The vendor's representatives record the default notices that they serve.
import json { Json }
import server/http { Request, Response, SignedIn }
import server/verbs { Verbs }
import ../contract { Day }
import ../money { Amount }
import ../sale { Ground }
import ../state { database }
import ./changes { change_sale }

pub fn add_routes(edit router: http.Router<Text>) {
  router.write("POST /sales/:id/notices", record)
  router.write("DELETE /sales/:id/notices/:notice_id", withdraw)
}

data NewNotice is Json { ground: Ground, served_on: Day, costs: Amount = 0 }

fn record(caller: SignedIn<Text>, request: Request, id: Str, new: NewNotice) -> Response {
  database.write(request, caller, (state, tx) => {
    notice_id = tx.new_id()
    change_sale(edit state, tx, id, :serve, (sale, today) => {
      sale.serve(notice_id, new.ground, new.served_on, new.costs, today)
    })
  })
}

fn withdraw(caller: SignedIn<Text>, request: Request, id: Str, notice_id: Str) -> Response {
  database.write(request, caller, (state, tx) => {
    change_sale(edit state, tx, id, :serve, (sale, _) => sale.withdraw_notice(notice_id))
  })
}
