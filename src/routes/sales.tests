import tasks
import server/scenarios { anonymous, day, kill, start, wait }
import ../scene {
  add_fund, agree_to, contract_json, enter_sale, log_in, old_contract, on_day, open_office,
  pay_deposit, settle, sign_up, terminate, with_server,
}

with scenarios

test "only an agent enters a contract" {
  with_server(() => {
    contract = contract_json("1 Ash St")
    expect anonymous().post("/sales", contract).status() == 401
    expect sign_up("ann").post("/sales", contract).status() == 403

    entered = log_in("pat").post("/sales", contract)
    expect entered.status() == 201
    expect entered.json_at("contract.price") == "800000.00"
  })
}

test "a contract that makes no sense is refused" {
  with_server(() => {
    pat = log_in("pat")
    for (good, bad) in [
      ("800000", "0"),
      ("800000", "800000.001"),
      ("800000", "1000000000.01"),
      ("70000", "800000.01"),
      ("70000", "-1"),
      ("2027-02-27", "2027-02-29"),
      ("2027-02-27", "0027-02-27"),
      ("2027-03-02", "2027-02-26"),
      ("2027-03-02", "2027-03-11"),
      (`percent":10`, `percent":101`),
      (`"1 Ash St"`, `" "`),
    ] {
      expect pat.post("/sales", contract_json("1 Ash St").replace(good, bad)).status() == 400
    }
  })
}

test "sales are listed a page at a time" {
  with_server(() => {
    pat = log_in("pat")
    for number in 1..=3 { _ = enter_sale(pat, "{number} Ash St") }
    first = pat.get("/sales?limit=2")
    second = pat.get("/sales?limit=2&from={first.text_at("next")}")
    expect first.int_at("sales.size") == 2
    expect second.text_at("sales.0.address") == "3 Ash St" and second.json_at("next") == "null"
  })
}

test "a late sale shows its interest, and when a default notice may be issued" {
  with_server(() => {
    pat = log_in("pat")
    id = enter_sale(pat, "1 Ash St")
    expect pat.get("/sales/{id}").json_at("default_notices.0")
      == `{"ground":"deposit","from":"2027-03-05","may_be_issued":false}`
    _ = pay_deposit(pat, id, 70_000)

    wait(day * 12)
    sale = pat.get("/sales/{id}")
    expect sale.json_at("owed")
      == `{"on":"2027-03-13","balance":730000.00,"days_late":3,"interest":600.00,"costs":0.00,"credit":0.00,"total":730600.00}`
    expect sale.json_at("default_notices")
      == `[{"ground":"settlement","from":"2027-03-13","may_be_issued":true}]`
  })
}

test "an agent corrects a contract, unless that contradicts what's been recorded" {
  with_server(() => {
    office = open_office()
    id = office.sale("1 Ash St")
    (path, contract) = ("/sales/{id}/contract", contract_json("1 Ash Street", due: 16))
    expect office.buyers.put(path, contract).status() == 403
    expect office.agent.put(path, contract.replace("70000", "69999")).text_at("error")
      == "deposit_overpaid"
    expect office.agent.put(path, contract.replace("800000", "799999")).text_at("error")
      == "over_price"

    _ = agree_to(office.buyers, id, due: 14)
    corrected = office.agent.put(path, contract)
    expect corrected.text_at("settlement_date") == on_day(16)
    expect not corrected.contains("extension_offer")

    for side in [office.buyers, office.vendors] { _ = agree_to(side, id, due: 19) }
    expect office.agent.put(path, contract_json("1 Ash Street")).text_at("error") == "extended"
    expect office.agent.put(path, contract.replace("800000", "800001")).status() == 200

    _ = terminate(office.agent, id)
    expect office.agent.put(path, contract).text_at("error") == "closed"
  })
}

test "a contract can't be entered twice, or corrected to match another" {
  with_server(() => {
    (pat, contract) = (log_in("pat"), old_contract(due: 0))
    ash = pat.post("/sales", contract).text_at("id")
    retyped = old_contract(due: 0, address: " 1  ASH st ").replace("800000", "900000")
    for again in [contract, retyped] {
      refused = pat.post("/sales", again)
      expect refused.status() == 409 and refused.text_at("error") == "duplicate"
    }

    for other in [
      contract.replace(`date":"` + on_day(-40), `date":"` + on_day(-41)),
      old_contract(due: 0, address: "1 Ash Street"),
    ] {
      path = "/sales/{pat.post("/sales", other).text_at("id")}"
      entered = pat.get(path).json_at("contract")
      expect pat.put("{path}/contract", retyped).text_at("error") == "duplicate"
      expect pat.get(path).json_at("contract") == entered
    }

    expect pat.put("/sales/{ash}/contract", contract.replace("800000", "810000")).status() == 200
    expect pat.put("/sales/{ash}/contract", retyped).text_at("contract.address") == " 1  ASH st "
    expect pat.get("/sales").int_at("sales.size") == 3
  })
}

test "a contract can be entered again once it's terminated, but not once it has settled" {
  is_settled = each(false, true)
  with_server(() => {
    office = open_office()
    ash = office.old_sale(due: 0)
    _ = add_fund(office.buyers, ash, 730_000)
    ended = if is_settled { settle(office.agent, [ash]) } else { terminate(office.agent, ash) }
    expect ended.status() == 200
    expect office.agent.post("/sales", old_contract(due: 0)).status()
      == if is_settled { 409 } else { 201 }

    kill()
    start([])
    expect office.agent.post("/sales", old_contract(due: 0)).text_at("error") == "duplicate"
    expect office.agent.put("/sales/{ash}/contract", old_contract(due: 0)).text_at("error")
      == "closed"
  })
}

test "when two agents give one contract at once, only one sale has it" {
  is_correction = each(false, true)
  with_server(() => {
    (pat, amy, contract) = (log_in("pat"), sign_up("amy"), contract_json("1 Ash St"))
    expect pat.put("/agents/amy", "").status() == 204
    mistyped = enter_sale(pat, "11 Ash St")
    replies = simulate(only: [], () => tasks.map_index(2, i => {
      if i == 0 { return pat.post("/sales", contract) }
      if is_correction { return amy.put("/sales/{mistyped}/contract", contract) }
      amy.post("/sales", contract)
    }))

    expect replies.filter(it => it.status() >= 300).map(it => it.text_at("error")) == ["duplicate"]
  })
}
