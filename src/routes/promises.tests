import tasks
import server/scenarios { TestClient }
import ../scene {
  Office, Terms, appoint, enter_sale, log_in, open_office, promise, set_net, sign_up, with_server,
}

with scenarios

// Ann acts for someone who has sold one home, which leaves $500,000, and bought two.
fn sold_one_bought_two() -> (TestClient, Text, [Text; 2]) {
  (pat, ann) = (log_in("pat"), sign_up("ann"))
  sold = enter_sale(pat)
  bought = [
    enter_sale(pat, Terms { address: "2 Birch St" }),
    enter_sale(pat, Terms { address: "3 Cedar St" }),
  ]
  appoint(pat, sold, "ann", "vendor")
  for id in bought { appoint(pat, id, "ann", "buyer") }
  expect promise(ann, sold, bought[0], 0.01).text_at("error") == "already_promised"
  expect set_net(ann, sold, 500_000).status() == 200
  (ann, sold, bought)
}

test "proceeds can be split, but never promised twice" {
  with_server(() => {
    (ann, sold, [first, second]) = sold_one_bought_two()
    expect promise(ann, sold, first, 300_000).json_at("proceeds.unpromised") == "200000.00"
    expect promise(ann, sold, second, 200_000.01).text_at("error") == "already_promised"
    expect promise(ann, sold, second, 200_000).json_at("proceeds.unpromised") == "0.00"
    expect ann.get("/sales/{second}").json_at("promised_funds.0.amount") == "200000.00"

    // A second promise to the same sale takes the place of the first.
    expect promise(ann, sold, first, 250_000).json_at("proceeds.unpromised") == "50000.00"
    expect ann.delete("/sales/{sold}/promises/{second}").json_at("proceeds.unpromised")
      == "250000.00"
    expect ann.get("/sales/{second}").int_at("promised_funds.size") == 0
  })
}

test "the net proceeds stay between what's promised and the price" {
  with_server(() => {
    (ann, sold, [first, _]) = sold_one_bought_two()
    _ = promise(ann, sold, first, 300_000)
    expect set_net(ann, sold, 299_999.99).text_at("error") == "already_promised"
    expect set_net(ann, sold, 800_000.01).text_at("error") == "over_price"
    expect set_net(ann, sold, 300_000).status() == 200
  })
}

test "of two promises of the same money at the same time, one is refused" {
  with_server(() => {
    (ann, sold, bought) = sold_one_bought_two()
    statuses = simulate(
      only: [],
      () => tasks.map_index(2, i => promise(ann, sold, bought[i], 500_000).status()),
    )
    expect statuses.has(200) and statuses.has(409)
    expect ann.get("/sales/{sold}").int_at("proceeds.promises.size") == 1
  })
}

test "a promise takes someone who acts for the one's vendor and the other's buyer" {
  with_server(() => {
    (ann, sold, [first, second]) = sold_one_bought_two()
    (pat, bo) = (log_in("pat"), sign_up("bo"))
    appoint(pat, sold, "bo", "buyer")
    appoint(pat, first, "bo", "buyer")
    expect promise(bo, sold, first, 1).status() == 403
    expect promise(pat, sold, first, 1).status() == 403
    expect promise(ann, sold, sold, 1).status() == 403
    expect promise(ann, sold, enter_sale(pat, Terms { address: "4 Dune St" }), 1).status() == 404

    _ = promise(ann, sold, second, 1)
    expect not bo.get("/sales/{sold}").contains("500000.00")
  })
}

// Returns Ash and 21 other sales, which each leave $500,000. `linker` acts for `in_ash` there, and
// for `in_others` in the rest.
fn Office.crowd(self, in_ash: Str, in_others: Str) -> (Text, List<Text>) {
  ash = @sale(due: 0, net: 500_000)
  others = List.filled_by(21, at => @sale("{at} Birch St", due: 0, net: 500_000))
  appoint(@agent, ash, "lin", in_ash)
  for id in others { appoint(@agent, id, "lin", in_others) }
  (ash, others)
}

test "a sale makes at most 20 promises, which can still be changed" {
  with_server(() => {
    office = open_office()
    (ash, others) = office.crowd(in_ash: "vendor", in_others: "buyer")
    for to in others[..20] { expect promise(office.linker, ash, to, 1).status() == 200 }
    expect promise(office.linker, ash, others[20], 1).text_at("error") == "too_many"
    expect promise(office.linker, ash, others[0], 2).json_at("proceeds.unpromised") == "499979.00"
  })
}

test "a sale gets at most 20 promises" {
  with_server(() => {
    office = open_office()
    (ash, others) = office.crowd(in_ash: "buyer", in_others: "vendor")
    for from in others[..20] { expect promise(office.linker, from, ash, 1).status() == 200 }
    expect promise(office.linker, others[20], ash, 1).text_at("error") == "too_many"
  })
}
