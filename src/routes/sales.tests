import server/scenarios { anonymous, day, wait }
import ../scene {
  agree_to, contract_json, enter_sale, log_in, open_office, pay_deposit, sign_up, terminate,
  with_server,
}

with scenarios

test "only an agent enters a contract" {
  with_server(() => {
    contract = contract_json("1 Ash St")
    expect anonymous().post("/sales", contract).status() == 401
    expect sign_up("ann").post("/sales", contract).status() == 403

    entered = log_in("pat").post("/sales", contract)
    expect entered.status() == 201
    expect entered.json_at("contract.price") == "800000.00"
  })
}

test "a contract that makes no sense is refused" {
  with_server(() => {
    pat = log_in("pat")
    for (good, bad) in [
      ("800000", "0"),
      ("800000", "800000.001"),
      ("800000", "1000000000.01"),
      ("70000", "800000.01"),
      ("70000", "-1"),
      ("2027-02-27", "2027-02-29"),
      ("2027-02-27", "0027-02-27"),
      ("2027-03-02", "2027-02-26"),
      ("2027-03-02", "2027-03-11"),
      (`percent":10`, `percent":101`),
      (`"1 Ash St"`, `" "`),
    ] {
      expect pat.post("/sales", contract_json("1 Ash St").replace(good, bad)).status() == 400
    }
  })
}

test "sales are listed a page at a time" {
  with_server(() => {
    pat = log_in("pat")
    for number in 1..=3 { _ = enter_sale(pat, "{number} Ash St") }
    first = pat.get("/sales?limit=2")
    second = pat.get("/sales?limit=2&from={first.text_at("next")}")
    expect first.int_at("sales.size") == 2
    expect second.text_at("sales.0.address") == "3 Ash St" and second.json_at("next") == "null"
  })
}

test "a late sale shows its interest, and when a default notice may be issued" {
  with_server(() => {
    pat = log_in("pat")
    id = enter_sale(pat, "1 Ash St")
    expect pat.get("/sales/{id}").json_at("default_notices.0")
      == `{"ground":"deposit","from":"2027-03-05","may_be_issued":false}`
    _ = pay_deposit(pat, id, 70_000)

    wait(day * 12)
    sale = pat.get("/sales/{id}")
    expect sale.json_at("owed")
      == `{"on":"2027-03-13","balance":730000.00,"days_late":3,"interest":600.00,"costs":0.00,"credit":0.00,"total":730600.00}`
    expect sale.json_at("default_notices")
      == `[{"ground":"settlement","from":"2027-03-13","may_be_issued":true}]`
  })
}

test "an agent corrects a contract, unless that contradicts what's been recorded" {
  with_server(() => {
    office = open_office()
    id = office.sale("1 Ash St")
    (path, contract) = ("/sales/{id}/contract", contract_json("1 Ash Street", "2027-03-17"))
    expect office.buyers.put(path, contract).status() == 403
    expect office.agent.put(path, contract.replace("70000", "69999")).text_at("error")
      == "deposit_overpaid"
    expect office.agent.put(path, contract.replace("800000", "799999")).text_at("error")
      == "over_price"

    _ = agree_to(office.buyers, id, "2027-03-15")
    corrected = office.agent.put(path, contract)
    expect corrected.text_at("settlement_date") == "2027-03-17"
    expect not corrected.contains("extension_offer")

    for side in [office.buyers, office.vendors] { _ = agree_to(side, id, "2027-03-20") }
    expect office.agent.put(path, contract_json("1 Ash Street")).text_at("error") == "extended"
    expect office.agent.put(path, contract.replace("800000", "800001")).status() == 200

    _ = terminate(office.agent, id)
    expect office.agent.put(path, contract).text_at("error") == "closed"
  })
}
