import tasks
import server/scenarios { kill, start }
import ../scene {
  Office, add_fund, appoint, give_credit, old_contract, open_office, promise, set_net, settle,
  sign_up, terminate, with_server,
}

with scenarios

// Ash leaves $500,000, and $300,000 of that is promised to Birch.
fn Office.ash_and_birch(self) -> (Text, Text) {
  (ash, birch) = (@old_sale(due: 0, net: 500_000), @old_sale(due: 0))
  @link(ash, birch, 300_000)
  (ash, birch)
}

test "a credit comes out of what the sale leaves the vendor" {
  with_server(() => {
    office = open_office()
    (ash, birch) = office.ash_and_birch()
    credited = give_credit(office.vendors, ash, 2_000)
    expect credited.json_at("proceeds.net") == "500000.00"
    expect credited.json_at("proceeds.unpromised") == "198000.00"
    expect office.buyers.get("/sales/{birch}").json_at("promised_funds.0.amount") == "300000.00"
    expect set_net(office.vendors, ash, 510_000).json_at("proceeds.unpromised") == "208000.00"
    expect give_credit(office.vendors, ash, 0).json_at("proceeds.unpromised") == "210000.00"
  })
}

test "a credit can come before the net proceeds, and outlasts a restart" {
  with_server(() => {
    office = open_office()
    ash = office.old_sale(due: 0, net: 0)
    expect give_credit(office.vendors, ash, 2_000).json_at("proceeds.unpromised") == "0.00"
    expect set_net(office.vendors, ash, 1_999.99).json_at("proceeds.unpromised") == "0.00"
    expect set_net(office.vendors, ash, 500_000).json_at("proceeds.unpromised") == "498000.00"

    kill()
    start([])
    expect office.vendors.get("/sales/{ash}").json_at("proceeds.unpromised") == "498000.00"
    expect not office.buyers.get("/sales/{ash}").contains("proceeds")
  })
}

test "the same money is never both credited and promised" {
  with_server(() => {
    office = open_office()
    (ash, birch) = office.ash_and_birch()
    expect give_credit(office.vendors, ash, 200_000.01).text_at("error") == "already_promised"
    expect give_credit(office.vendors, ash, 500_000.01).text_at("error") == "already_promised"
    expect give_credit(office.vendors, ash, 200_000).json_at("proceeds.unpromised") == "0.00"
    expect promise(office.linker, ash, birch, 300_000.01).text_at("error") == "already_promised"
    expect set_net(office.vendors, ash, 499_999.99).text_at("error") == "already_promised"

    expect office.vendors.delete("/sales/{ash}/promises/{birch}").status() == 200
    expect give_credit(office.vendors, ash, 500_000.01).json_at("proceeds.unpromised") == "0.00"
    expect promise(office.linker, ash, birch, 0.01).text_at("error") == "already_promised"
  })
}

test "of a credit and a promise of the same money at the same time, one is refused" {
  with_server(() => {
    office = open_office()
    (ash, birch) = office.ash_and_birch()
    replies = simulate(only: [], () => tasks.map_index(2, i => {
      if i == 0 { return give_credit(office.vendors, ash, 200_000).status() }
      promise(office.linker, ash, birch, 500_000).status()
    }))

    expect replies.has(200) and replies.has(409)
    expect office.agent.get("/sales/{ash}").json_at("proceeds.unpromised") == "0.00"
  })
}

test "only the vendor's side gives a credit, in dollars and cents" {
  with_server(() => {
    office = open_office()
    ash = office.old_sale(due: 0, net: 0)
    expect give_credit(office.buyers, ash, 2_000).status() == 403
    expect give_credit(office.agent, ash, 2_000).status() == 403
    expect give_credit(sign_up("sam"), ash, 2_000).status() == 404
    for body in [`{"amount":-1}`, `{"amount":0.001}`, `{"amount":null}`, "\{}", ""] {
      expect office.vendors.put("/sales/{ash}/credit", body).status() == 400
    }

    appoint(office.agent, ash, "pat", "vendor")
    expect give_credit(office.agent, ash, 2_000).status() == 200
  })
}

test "a credit is never more than the price less the contract's deposit" {
  with_server(() => {
    office = open_office()
    ash = office.old_sale(due: 0, deposit_paid: 30_000, net: 0)
    expect give_credit(office.vendors, ash, 730_000.01).text_at("error") == "over_price"
    credited = give_credit(office.vendors, ash, 730_000)
    expect credited.json_at("deposit.owing") == "40000.00"

    (agent, path, contract) = (office.agent, "/sales/{ash}/contract", old_contract(due: 0))
    expect agent.put(path, contract.replace("800000", "799999.99")).text_at("error") == "over_price"
    expect agent.put(path, contract.replace("70000", "70000.01")).text_at("error") == "over_price"
    expect agent.put(path, contract.replace("800000", "790000").replace("70000", "60000")).status()
      == 200
  })
}

test "a credit stays as it was once the sale has ended, and still can't be promised" {
  is_settled = each(false, true)
  with_server(() => {
    office = open_office()
    (ash, _) = office.ash_and_birch()
    _ = add_fund(office.buyers, ash, 730_000)
    _ = give_credit(office.vendors, ash, 2_000)
    ended = if is_settled { settle(office.agent, [ash]) } else { terminate(office.agent, ash) }
    expect ended.status() == 200
    expect give_credit(office.vendors, ash, 0).text_at("error") == "closed"
    expect set_net(office.vendors, ash, 301_999.99).text_at("error") == "already_promised"
    expect set_net(office.vendors, ash, 302_000).json_at("proceeds.unpromised") == "0.00"
  })
}
