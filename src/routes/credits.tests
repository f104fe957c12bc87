import tasks
import server/scenarios { kill, start }
import ../scene {
  Office, Terms, add_fund, agree_to, appoint, correct_sale, give_credit, on_day, open_office,
  promise, serve, set_net, settle, sign_up, terminate, with_server,
}

with scenarios

test "a buyer brings exactly their credit less, and not a cent less than that" {
  with_server(() => {
    office = open_office()
    ash = office.sale(due: 0, net: 0)
    funded = add_fund(office.buyers, ash, 728_000, on: -10)
    expect funded.text_at("outlook.status") == "stuck"
    expect funded.json_at("outlook.shortfall") == "2000.00"
    expect funded.json_at("owed.credit") == "0.00"

    short = give_credit(office.vendors, ash, 1_999.99)
    expect short.json_at("outlook.shortfall") == "0.01"
    expect short.json_at("outlook.needed_to_be_on_time") == "0.01"
    expect settle(office.agent, [ash]).text_at("error") == "not_covered"

    owed = `{"on":"2027-03-01","balance":730000.00,"days_late":0,"interest":0.00,"costs":0.00,"credit":2000.00,"total":728000.00}`
    enough = give_credit(office.vendors, ash, 2_000)
    expect enough.text_at("outlook.status") == "ready" and enough.json_at("owed") == owed
    expect enough.json_at("contract.price") == "800000.00"
    expect office.agent.get("/board").json_at("ready.0.owed") == owed

    expect settle(office.agent, [ash]).status() == 200
    expect give_credit(office.vendors, ash, 2_500).text_at("error") == "closed"
    expect office.buyers.get("/sales/{ash}").json_at("owed") == owed
  })
}

test "a credit doesn't change the interest, and ends no notice or offer" {
  with_server(() => {
    office = open_office()
    ash = office.sale(due: -10, net: 0)
    _ = add_fund(office.buyers, ash, 731_050, on: -10)
    _ = serve(office.vendors, ash, "settlement", -2, costs: 550)
    _ = agree_to(office.buyers, ash, due: 5)
    credited = give_credit(office.vendors, ash, 1_500)
    expect credited.json_at("owed.interest") == "2000.00"
    expect credited.json_at("owed.total") == "731050.00"
    expect credited.text_at("outlook.status") == "ready"
    expect credited.int_at("outlook.at_risk_from.size") == 0
    expect credited.text_at("served_notices.0.status") == "running"
    expect credited.text_at("extension_offer.settlement_date") == on_day(5)

    removed = give_credit(office.vendors, ash, 0)
    expect removed.json_at("owed.total") == "732550.00"
    expect removed.text_at("outlook.status") == "stuck"
    expect removed.json_at("outlook.shortfall") == "1500.00"
    expect removed.text_at("outlook.at_risk_from.0") == ash
  })
}

test "a credit counts for a settlement on a day before it was entered" {
  with_server(() => {
    office = open_office()
    ash = office.sale(due: -10, net: 0)
    _ = add_fund(office.buyers, ash, 728_000, on: -10)
    _ = give_credit(office.vendors, ash, 2_000)
    expect settle(office.agent, [ash], on: -9).text_at("error") == "not_covered"
    expect settle(office.agent, [ash], on: -10).status() == 200
  })
}

test "when a credit is removed as the sale settles on it, only one of the two succeeds" {
  with_server(() => {
    office = open_office()
    ash = office.sale(due: 0, net: 0)
    _ = add_fund(office.buyers, ash, 728_000)
    _ = give_credit(office.vendors, ash, 2_000)
    replies = simulate(only: [], () => tasks.map_index(2, i => {
      if i == 0 { return give_credit(office.vendors, ash, 0).status() }
      settle(office.agent, [ash]).status()
    }))

    expect replies.has(200) and replies.has(409)
  })
}

// Ash leaves $500,000, and $300,000 of that is promised to Birch.
fn Office.partly_promised_pair(self) -> (Text, Text) {
  (ash, birch) = (@sale(due: 0, net: 500_000), @sale("2 Birch St", due: 0))
  @link(ash, birch, 300_000)
  (ash, birch)
}

test "a credit comes out of what the sale leaves the vendor" {
  with_server(() => {
    office = open_office()
    (ash, birch) = office.partly_promised_pair()
    credited = give_credit(office.vendors, ash, 2_000)
    expect credited.json_at("proceeds.net") == "500000.00"
    expect credited.json_at("proceeds.unpromised") == "198000.00"
    expect office.buyers.get("/sales/{birch}").json_at("promised_funds.0.amount") == "300000.00"
    expect set_net(office.vendors, ash, 510_000).json_at("proceeds.unpromised") == "208000.00"
    expect give_credit(office.vendors, ash, 0).json_at("proceeds.unpromised") == "210000.00"
  })
}

test "a credit can come before the net proceeds, and outlasts a restart" {
  with_server(() => {
    office = open_office()
    ash = office.sale(due: 0, net: 0)
    expect give_credit(office.vendors, ash, 2_000).json_at("proceeds.unpromised") == "0.00"
    expect set_net(office.vendors, ash, 1_999.99).json_at("proceeds.unpromised") == "0.00"
    expect set_net(office.vendors, ash, 500_000).json_at("proceeds.unpromised") == "498000.00"

    kill()
    start([])
    for client in [office.agent, office.buyers, office.vendors] {
      expect client.get("/sales/{ash}").json_at("owed.credit") == "2000.00"
    }

    expect office.vendors.get("/sales/{ash}").json_at("proceeds.unpromised") == "498000.00"
    expect not office.buyers.get("/sales/{ash}").contains("proceeds")
  })
}

test "the same money is never both credited and promised" {
  with_server(() => {
    office = open_office()
    (ash, birch) = office.partly_promised_pair()
    expect give_credit(office.vendors, ash, 200_000.01).text_at("error") == "already_promised"
    expect give_credit(office.vendors, ash, 500_000.01).text_at("error") == "already_promised"
    expect give_credit(office.vendors, ash, 200_000).json_at("proceeds.unpromised") == "0.00"
    expect promise(office.linker, ash, birch, 300_000.01).text_at("error") == "already_promised"
    expect set_net(office.vendors, ash, 499_999.99).text_at("error") == "already_promised"

    expect office.vendors.delete("/sales/{ash}/promises/{birch}").status() == 200
    expect give_credit(office.vendors, ash, 500_000.01).json_at("proceeds.unpromised") == "0.00"
    expect promise(office.linker, ash, birch, 0.01).text_at("error") == "already_promised"
  })
}

test "of a credit and a promise of the same money at the same time, one is refused" {
  with_server(() => {
    office = open_office()
    (ash, birch) = office.partly_promised_pair()
    replies = simulate(only: [], () => tasks.map_index(2, i => {
      if i == 0 { return give_credit(office.vendors, ash, 200_000).status() }
      promise(office.linker, ash, birch, 500_000).status()
    }))

    expect replies.has(200) and replies.has(409)
    expect office.agent.get("/sales/{ash}").json_at("proceeds.unpromised") == "0.00"
  })
}

test "only the vendor's side gives a credit, in dollars and cents" {
  with_server(() => {
    office = open_office()
    ash = office.sale(due: 0, net: 0)
    expect give_credit(office.buyers, ash, 2_000).status() == 403
    expect give_credit(office.agent, ash, 2_000).status() == 403
    expect give_credit(sign_up("sam"), ash, 2_000).status() == 404
    for body in [`{"amount":-1}`, `{"amount":0.001}`, `{"amount":null}`, "\{}", ""] {
      expect office.vendors.put("/sales/{ash}/credit", body).status() == 400
    }

    appoint(office.agent, ash, "pat", "vendor")
    expect give_credit(office.agent, ash, 2_000).status() == 200
  })
}

test "a credit is never more than the price less the contract's deposit" {
  with_server(() => {
    office = open_office()
    ash = office.sale(due: 0, deposit_paid: 30_000, net: 0)
    expect give_credit(office.vendors, ash, 730_000.01).text_at("error") == "over_price"
    credited = give_credit(office.vendors, ash, 730_000)
    expect credited.json_at("owed.total") == "40000.00"
    expect credited.json_at("deposit.owing") == "40000.00"

    (agent, terms) = (office.agent, Terms { due: 0 })
    for refused in [Terms { ..terms, price: 799_999.99 }, Terms { ..terms, deposit: 70_000.01 }] {
      expect correct_sale(agent, ash, refused).text_at("error") == "over_price"
    }

    expect correct_sale(agent, ash, Terms { ..terms, price: 790_000, deposit: 60_000 }).status()
      == 200
  })
}

test "a credit stays as it was once the sale has ended, and still can't be promised" {
  is_settled = each(false, true)
  with_server(() => {
    office = open_office()
    (ash, _) = office.partly_promised_pair()
    _ = add_fund(office.buyers, ash, 730_000)
    _ = give_credit(office.vendors, ash, 2_000)
    ended = if is_settled { settle(office.agent, [ash]) } else { terminate(office.agent, ash) }
    expect ended.status() == 200
    expect give_credit(office.vendors, ash, 0).text_at("error") == "closed"
    expect set_net(office.vendors, ash, 301_999.99).text_at("error") == "already_promised"
    lowered = set_net(office.vendors, ash, 302_000)
    expect lowered.json_at("proceeds.unpromised") == "0.00"
    expect lowered.json_at("owed.credit") == "2000.00"
  })
}
