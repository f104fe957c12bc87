import json
import tasks
import server/scenarios { anonymous, day, kill, start, wait }
import ../scene {
  Terms, agree_to, correct_sale, enter_sale, log_in, on_day, open_office, pay_deposit, post_sale,
  set_net, settle, sign_up, terminate, with_server,
}

with scenarios

test "only an agent enters a contract" {
  with_server(() => {
    expect post_sale(anonymous()).status() == 401
    expect post_sale(sign_up("ann")).status() == 403

    entered = post_sale(log_in("pat"))
    expect entered.status() == 201
    expect entered.json_at("contract.price") == "800000.00"
  })
}

// The contract with this JSON in one field, which may be something that `Terms` can't hold.
fn with_field(terms: Terms, field: Str, value: Str) -> Text {
  var contract = json.decode<json.Tree>(terms.json())
  expect contract.get(field) is not none
  expect contract.put(field, json.decode<json.Tree>(value))
  contract.json()
}

test "a contract that makes no sense is refused" {
  with_server(() => {
    (pat, terms) = (log_in("pat"), Terms { signed_on: -2, deposit_due: 1 })
    for (field, value) in [
      ("price", "0"),
      ("price", "800000.001"),
      ("price", "1000000000.01"),
      ("deposit", "800000.01"),
      ("deposit", "-1"),
      ("contract_date", `"2027-02-29"`),
      ("contract_date", `"0027-02-27"`),
      ("deposit_due", json.quote(on_day(terms.signed_on - 1))),
      ("deposit_due", json.quote(on_day(terms.due + 1))),
      ("late_interest_percent", "101"),
      ("address", `" "`),
    ] {
      expect pat.post("/sales", with_field(terms, field, value)).status() == 400
    }

    expect pat.post("/sales", with_field(terms, "price", "1000000000")).status() == 201
  })
}

test "sales are listed a page at a time" {
  with_server(() => {
    pat = log_in("pat")
    for number in 1..=3 { _ = enter_sale(pat, Terms { address: "{number} Ash St" }) }
    first = pat.get("/sales?limit=2")
    second = pat.get("/sales?limit=2&from={first.text_at("next")}")
    expect first.int_at("sales.size") == 2
    expect second.text_at("sales.0.address") == "3 Ash St" and second.json_at("next") == "null"
  })
}

test "a page has 1 to 200 sales" {
  with_server(() => {
    pat = log_in("pat")
    for (limit, status) in [(0, 400), (1, 200), (200, 200), (201, 400)] {
      expect pat.get("/sales?limit={limit}").status() == status
    }
  })
}

test "a late sale shows its interest, and when a default notice may be issued" {
  with_server(() => {
    pat = log_in("pat")
    id = enter_sale(pat, Terms { deposit_due: 1 })
    expect pat.get("/sales/{id}").json_at("default_notices.0")
      == `{"ground":"deposit","from":"2027-03-05","may_be_issued":false}`
    _ = pay_deposit(pat, id, 70_000)

    wait(day * 12)
    sale = pat.get("/sales/{id}")
    expect sale.json_at("owed")
      == `{"on":"2027-03-13","balance":730000.00,"days_late":3,"interest":600.00,"costs":0.00,"credit":0.00,"total":730600.00}`
    expect sale.json_at("default_notices")
      == `[{"ground":"settlement","from":"2027-03-13","may_be_issued":true}]`
  })
}

test "an agent corrects a contract, unless that contradicts what's been recorded" {
  with_server(() => {
    office = open_office()
    id = office.sale("1 Ash St")
    (agent, terms) = (office.agent, Terms { address: "1 Ash Street", due: 16 })
    expect correct_sale(office.buyers, id, terms).status() == 403
    expect correct_sale(agent, id, Terms { ..terms, deposit: 69_999 }).text_at("error")
      == "deposit_overpaid"
    expect correct_sale(agent, id, Terms { ..terms, price: 799_999 }).text_at("error")
      == "over_price"

    _ = agree_to(office.buyers, id, due: 14)
    corrected = correct_sale(agent, id, terms)
    expect corrected.text_at("settlement_date") == on_day(16)
    expect not corrected.contains("extension_offer")

    for side in [office.buyers, office.vendors] { _ = agree_to(side, id, due: 19) }
    expect correct_sale(agent, id, Terms { ..terms, due: 9 }).text_at("error") == "extended"
    expect correct_sale(agent, id, Terms { ..terms, price: 800_001 }).status() == 200

    _ = terminate(agent, id)
    expect correct_sale(agent, id, terms).text_at("error") == "closed"
  })
}

test "a correction resets the days that it leaves out, and leaves the net proceeds" {
  with_server(() => {
    office = open_office()
    ash = office.enter(Terms { due: -3, grace_days: 7, remedy_days: 21 })
    _ = pay_deposit(office.agent, ash, 70_000, on: -40)
    expect set_net(office.vendors, ash, 500_000).text_at("default_notices.0.from") == on_day(5)

    corrected = correct_sale(office.agent, ash, Terms { price: 790_000, due: -3, grace_days: none })
    expect corrected.int_at("contract.grace_days") == 0
    expect corrected.int_at("contract.remedy_days") == 14
    expect corrected.text_at("default_notices.0.ground") == "settlement"
    expect corrected.text_at("default_notices.0.from") == on_day(-2)
    expect corrected.json_at("proceeds.net") == "500000.00"
  })
}

test "a contract can't be entered twice, or corrected to match another" {
  with_server(() => {
    (pat, terms) = (log_in("pat"), Terms { due: 0 })
    ash = enter_sale(pat, terms)
    retyped = Terms { ..terms, address: " 1  ASH st ", price: 900_000 }
    for again in [terms, retyped] {
      refused = post_sale(pat, again)
      expect refused.status() == 409 and refused.text_at("error") == "duplicate"
    }

    for other in [Terms { ..terms, signed_on: -41 }, Terms { ..terms, address: "1 Ash Street" }] {
      id = enter_sale(pat, other)
      entered = pat.get("/sales/{id}").json_at("contract")
      expect correct_sale(pat, id, retyped).text_at("error") == "duplicate"
      expect pat.get("/sales/{id}").json_at("contract") == entered
    }

    expect correct_sale(pat, ash, Terms { ..terms, price: 810_000 }).status() == 200
    expect correct_sale(pat, ash, retyped).text_at("contract.address") == " 1  ASH st "
    expect pat.get("/sales").int_at("sales.size") == 3
  })
}

test "a contract can be entered again once it's terminated, but not once it has settled" {
  is_settled = each(false, true)
  with_server(() => {
    office = open_office()
    (ash, again) = (office.sale(due: 0, funds: 730_000), Terms { due: 0 })
    ended = if is_settled { settle(office.agent, [ash]) } else { terminate(office.agent, ash) }
    expect ended.status() == 200
    expect post_sale(office.agent, again).status() == if is_settled { 409 } else { 201 }

    kill()
    start([])
    expect post_sale(office.agent, again).text_at("error") == "duplicate"
    expect correct_sale(office.agent, ash, again).text_at("error") == "closed"
  })
}

test "when two agents give one contract at once, only one sale has it" {
  is_correction = each(false, true)
  with_server(() => {
    (pat, amy, terms) = (log_in("pat"), sign_up("amy"), Terms { address: "1 Ash St" })
    expect pat.put("/agents/amy", "").status() == 204
    mistyped = enter_sale(pat, Terms { address: "11 Ash St" })
    replies = simulate(only: [], () => tasks.map_index(2, i => {
      if i == 0 { return post_sale(pat, terms) }
      if is_correction { return correct_sale(amy, mistyped, terms) }
      post_sale(amy, terms)
    }))

    expect replies.filter(it => it.status() >= 300).map(it => it.text_at("error")) == ["duplicate"]
  })
}
