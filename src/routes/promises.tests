import tasks
import server/scenarios { TestClient }
import ../scene { Terms, appoint, enter_sale, log_in, promise, set_net, sign_up, with_server }

with scenarios

// Ann acts for someone who has sold one home, which leaves $500,000, and bought two.
fn sold_one_bought_two() -> (TestClient, Text, [Text; 2]) {
  (pat, ann) = (log_in("pat"), sign_up("ann"))
  sold = enter_sale(pat)
  bought = [
    enter_sale(pat, Terms { address: "2 Birch St" }),
    enter_sale(pat, Terms { address: "3 Cedar St" }),
  ]
  appoint(pat, sold, "ann", "vendor")
  for id in bought { appoint(pat, id, "ann", "buyer") }
  expect promise(ann, sold, bought[0], 0.01).text_at("error") == "already_promised"
  expect set_net(ann, sold, 500_000).status() == 200
  (ann, sold, bought)
}

test "proceeds can be split, but never promised twice" {
  with_server(() => {
    (ann, sold, [first, second]) = sold_one_bought_two()
    expect promise(ann, sold, first, 300_000).json_at("proceeds.unpromised") == "200000.00"
    expect promise(ann, sold, second, 200_000.01).text_at("error") == "already_promised"
    expect promise(ann, sold, second, 200_000).json_at("proceeds.unpromised") == "0.00"
    expect ann.get("/sales/{second}").json_at("promised_funds.0.amount") == "200000.00"

    // A second promise to the same sale takes the place of the first.
    expect promise(ann, sold, first, 250_000).json_at("proceeds.unpromised") == "50000.00"
    expect ann.delete("/sales/{sold}/promises/{second}").json_at("proceeds.unpromised")
      == "250000.00"
    expect ann.get("/sales/{second}").int_at("promised_funds.size") == 0
  })
}

test "the net proceeds stay between what's promised and the price" {
  with_server(() => {
    (ann, sold, [first, _]) = sold_one_bought_two()
    _ = promise(ann, sold, first, 300_000)
    expect set_net(ann, sold, 299_999.99).text_at("error") == "already_promised"
    expect set_net(ann, sold, 800_000.01).text_at("error") == "over_price"
    expect set_net(ann, sold, 300_000).status() == 200
  })
}

test "of two promises of the same money at the same time, one is refused" {
  with_server(() => {
    (ann, sold, bought) = sold_one_bought_two()
    statuses = simulate(
      only: [],
      () => tasks.map_index(2, i => promise(ann, sold, bought[i], 500_000).status()),
    )
    expect statuses.has(200) and statuses.has(409)
    expect ann.get("/sales/{sold}").int_at("proceeds.promises.size") == 1
  })
}

test "a promise takes someone who acts for the one's vendor and the other's buyer" {
  with_server(() => {
    (ann, sold, [first, second]) = sold_one_bought_two()
    (pat, bo) = (log_in("pat"), sign_up("bo"))
    appoint(pat, sold, "bo", "buyer")
    appoint(pat, first, "bo", "buyer")
    expect promise(bo, sold, first, 1).status() == 403
    expect promise(pat, sold, first, 1).status() == 403
    expect promise(ann, sold, sold, 1).status() == 403
    expect promise(ann, sold, enter_sale(pat, Terms { address: "4 Dune St" }), 1).status() == 404

    _ = promise(ann, sold, second, 1)
    expect not bo.get("/sales/{sold}").contains("500000.00")
  })
}
