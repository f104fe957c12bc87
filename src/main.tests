// Tests of the server as a whole. These find each route by themselves.
import server/access_test { Customer }
import server/request_search
import server/scenarios
import ./scene { contract_json, log_in, sign_up, with_server }

with scenarios

// A customer is a firm of conveyancers, which mustn't see or change another firm's sales.
fn set_up_customer(name: Str) -> Customer {
  (pat, conveyancer) = (log_in("pat"), sign_up(name))
  expect pat.post("/sales", contract_json("1 {name} St")).status() == 201
  Customer { people: [conveyancer], staff: [pat], staff_only: ["POST /sales"] }
}

test "each route keeps customers apart" {
  set_time_limit(5m)
  access_test.run(with_server, set_up_customer)
}

test "no sequence of requests breaks a rule" (seed: request_search.Seed) {
  request_search.run(with_server, seed, set_up_customer)
}
