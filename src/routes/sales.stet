// Entering and reading sales.
import json { Json }
import server/http { Created, Reply, Request, Response, Staff }
import server/verbs { Verbs }
import ../contract { Contract }
import ../sale { Sale }
import ../state { database }

pub fn add_routes(edit router: http.Router<Text>) { router.write("POST /sales", enter) }

data SaleView is Json { id: Text, contract: Contract }

fn enter(agent: Staff<Text>, request: Request, contract: Contract) -> Response {
  database.write(request, agent, (state, tx) => {
    id = tx.new_id()
    state.sales.insert(id, Sale { contract })
    Created(SaleView { id, contract }).respond()
  })
}
