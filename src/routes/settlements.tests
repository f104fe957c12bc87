import tasks
import server/scenarios { day, kill, start, wait }
import ../scene {
  add_fund, agree_to, fund_json, on_day, open_office, pay_deposit, promise, serve, settle, statuses,
  terminate, with_server,
}

with scenarios

// ## Settlements

test "a sale settles once it's due, and its funds cover the balance to the cent" {
  with_server(() => {
    office = open_office()
    id = office.sale("1 Ash St", due: 1, funds: 729_999.99)
    expect settle(office.agent, [id]).text_at("error") == "not_due"
    wait(day)
    expect settle(office.agent, [id]).text_at("error") == "not_covered"
    _ = add_fund(office.buyers, id, 0.01)
    expect settle(office.buyers, [id]).status() == 403
    expect settle(office.agent, [id]).text_at("on") == on_day(1)

    wait(day * 5)
    sale = office.agent.get("/sales/{id}")
    expect sale.text_at("state") == "settled" and sale.json_at("owed.interest") == "0.00"
    expect sale.int_at("default_notices.size") == 0
  })
}

test "a late sale needs its interest too, and a loan counts only once it's available" {
  with_server(() => {
    office = open_office()
    id = office.sale("1 Ash St", due: 1, funds: 730_000)
    _ = add_fund(office.buyers, id, 400, on: 3)
    wait(day * 2)
    expect settle(office.agent, [id]).text_at("error") == "not_covered"
    wait(day)
    expect settle(office.agent, [id]).status() == 200
  })
}

test "a settlement can be entered after its day, but not ahead of it or of its money" {
  with_server(() => {
    office = open_office()
    sold = office.sale("1 Ash St", due: 1, funds: 731_000)
    bought = office.sale("2 Birch St", due: 1, funds: 231_000)
    office.link(sold, bought, 500_000)
    wait(day * 20)
    expect settle(office.agent, [sold], on: 21).text_at("error") == "in_the_future"
    expect settle(office.agent, [sold], on: 3).status() == 200
    expect settle(office.agent, [bought], on: 2).text_at("error") == "not_covered"
    expect settle(office.agent, [bought], on: 3).status() == 200
  })
}

test "two homes that pay for each other settle together or not at all" {
  with_server(() => {
    office = open_office()
    ash = office.sale("1 Ash St", due: 1, funds: 230_000)
    birch = office.sale("2 Birch St", due: 1, funds: 229_999.99)
    office.link(ash, birch, 500_000)
    office.link(birch, ash, 500_000)
    wait(day)
    expect settle(office.agent, [ash, birch]).text_at("field") == "sales[1]"
    expect office.agent.get("/sales/{ash}").text_at("state") == "open"

    _ = add_fund(office.buyers, birch, 0.01)
    expect settle(office.agent, [ash]).text_at("error") == "not_covered"
    expect settle(office.agent, [birch, ash]).status() == 200
  })
}

test "a sale that's listed twice isn't said to have ended" {
  with_server(() => {
    office = open_office()
    id = office.sale("1 Ash St", due: 1, funds: 730_000)
    wait(day)
    refused = settle(office.agent, [id, id])
    expect refused.status() == 400 and refused.text_at("field") == "sales"
    expect office.agent.get("/sales/{id}").text_at("state") == "open"
  })
}

test "what paid for a settled sale stays spent, and what's left can still be promised" {
  with_server(() => {
    office = open_office()
    (agent, buyers, vendors) = (office.agent, office.buyers, office.vendors)
    sold = office.sale("1 Ash St", due: 1, funds: 730_000)
    (bought, later) = (office.sale("2 Birch St", due: 1), office.sale("3 Cedar St"))
    office.link(sold, bought, 730_000)
    wait(day)
    expect settle(agent, [sold, bought]).status() == 200

    sale = agent.get("/sales/{sold}")
    loan = "/sales/{sold}/funds/{sale.text_at("funds.0.id")}"
    for refused in [
      settle(agent, [sold]),
      terminate(agent, sold),
      pay_deposit(agent, sold, 1),
      agent.delete("/sales/{sold}/deposits/{sale.text_at("deposit.payments.0.id")}"),
      add_fund(buyers, sold, 1),
      buyers.put(loan, fund_json(1, on: 0)),
      buyers.delete(loan),
      vendors.delete("/sales/{sold}/promises/{bought}"),
      promise(office.linker, sold, bought, 1),
    ] {
      expect refused.text_at("error") == "closed"
    }

    office.link(sold, later, 70_000)
    expect promise(office.linker, sold, later, 70_000.01).text_at("error") == "already_promised"
  })
}

test "a promise can be withdrawn from a sale that settled without it" {
  with_server(() => {
    office = open_office()
    sold = office.sale("1 Ash St")
    bought = office.sale("2 Birch St", due: 1, funds: 730_000)
    office.link(sold, bought, 730_000)
    wait(day)
    expect settle(office.agent, [bought]).status() == 200
    expect office.vendors.delete("/sales/{sold}/promises/{bought}").status() == 200
  })
}

test "a promise is spent if its sale settles later on the same day, even if it wasn't needed" {
  with_server(() => {
    office = open_office()
    ash = office.sale("1 Ash St", due: 0, funds: 730_000, net: 500_000)
    birch = office.sale("2 Birch St", due: 0, funds: 730_000)
    office.link(ash, birch, 500_000)
    for id in [birch, ash] { expect settle(office.agent, [id]).status() == 200 }
    expect office.vendors.delete("/sales/{ash}/promises/{birch}").text_at("error") == "closed"
    expect office.vendors.get("/sales/{ash}").json_at("proceeds.unpromised") == "0.00"
    expect office.agent.get("/sales/{ash}/chain").text_at("error") == "closed"
  })
}

test "when a promise is withdrawn as its sale settles, only one of the two succeeds" {
  with_server(() => {
    office = open_office()
    sold = office.sale("1 Ash St", due: 1, funds: 730_000)
    bought = office.sale("2 Birch St", due: 1)
    office.link(sold, bought, 730_000)
    wait(day)
    statuses = simulate(only: [], () => tasks.map_index(2, i => {
      if i == 0 { return settle(office.agent, [sold, bought]).status() }
      office.vendors.delete("/sales/{sold}/promises/{bought}").status()
    }))

    expect statuses.has(200) and statuses.has(409)
  })
}

test "whatever fails, sales settle all together, and an acknowledged settlement is kept" {
  with_server(() => {
    office = open_office()
    sold = office.sale("1 Ash St", due: 1, funds: 730_000)
    bought = office.sale("2 Birch St", due: 1)
    office.link(sold, bought, 730_000)
    wait(day)
    agent = office.agent.with_header("idempotency-key", "settle")
    reply = simulate(() => settle(agent, [sold, bought]))

    // If the connection broke, the settlement may still be being saved. So read both at one moment.
    listed = office.agent.get("/sales")
    states = [0, 1].map(at => listed.text_at("sales.{at}.state"))
    expect states[0] == states[1]
    if reply.end is :status(200) { expect states[0] == "settled" }
    expect settle(agent, [sold, bought]).status() == 200
  })
}

// ## Terminations

test "the vendor gets the deposit only once a notice has expired" {
  with_server(() => {
    office = open_office()
    (ash, birch) = office.overdue_pair(ash_due: -30)
    expect statuses(serve(office.vendors, ash, "settlement", -14, costs: 550)) == ["running"]
    expect terminate(office.agent, ash, "default").text_at("error") == "no_expired_notice"
    _ = office.vendors.delete(office.notice_path(ash))
    again = serve(office.vendors, ash, "settlement", -15, costs: 330)
    expect statuses(again) == ["withdrawn", "expired"]
    expect again.json_at("owed.costs") == "330.00" and again.json_at("owed.total") == "736330.00"
    expect again.json_at("termination") == "null"

    expect terminate(office.vendors, ash, "default").status() == 403
    expect terminate(office.agent, ash, "default").status() == 200
    kill()
    start([])
    expect office.buyers.get("/sales/{ash}").json_at("termination")
      == `{"reason":"default","on":"2027-03-01","deposit_to":"vendor"}`

    outlook = office.outlook(birch)
    expect outlook.text_at("status") == "stuck" and outlook.int_at("at_risk_from.size") == 0
    expect outlook.text_at("held_up_by.1.sale") == ash
    expect outlook.text_at("held_up_by.1.reason") == "terminated"
  })
}

test "a termination needs a reason, and a sale whose notice was withdrawn can only be rescinded" {
  first = each(0, 1)
  with_server(() => {
    office = open_office()
    (ash, _) = office.overdue_pair(ash_due: -30)
    sides = [office.buyers, office.vendors]
    expect statuses(serve(office.vendors, ash, "settlement", -20, costs: 550)) == ["expired"]
    for side in [sides[first], sides[1 - first]] { _ = agree_to(side, ash, due: 12) }

    expect terminate(office.agent, ash, "default").text_at("error") == "no_expired_notice"
    for body in ["", "\{}", `{"reason":"whim"}`] {
      expect office.agent.post("/sales/{ash}/termination", body).status() == 400
    }

    expect terminate(office.agent, ash, "rescinded").json_at("termination")
      == `{"reason":"rescinded","on":"2027-03-01","deposit_to":"buyer"}`
  })
}

test "a terminated sale pays for nothing, and a promise to one can be withdrawn" {
  with_server(() => {
    office = open_office()
    sold = office.sale("1 Ash St", due: 1, funds: 730_000)
    bought = office.sale("2 Birch St", due: 1)
    office.link(sold, bought, 730_000)
    expect terminate(office.agent, sold).text_at("state") == "terminated"
    wait(day)
    expect settle(office.agent, [bought]).text_at("error") == "not_covered"
    expect promise(office.linker, sold, bought, 1).text_at("error") == "closed"

    _ = terminate(office.agent, bought)
    expect office.vendors.delete("/sales/{sold}/promises/{bought}").status() == 200
  })
}

test "a terminated sale shows its notices as they were that day" {
  with_server(() => {
    office = open_office()
    birch = office.sale(due: -10, deposit_paid: 30_000)
    _ = serve(office.vendors, birch, "deposit", -20)
    _ = office.serve_on(birch)
    expect terminate(office.agent, birch, "rescinded").text_at("termination.deposit_to") == "buyer"
    wait(day * 20)
    sale = office.buyers.get("/sales/{birch}")
    expect statuses(sale) == ["expired", "running"] and sale.json_at("owed.costs") == "550.00"
    expect office.vendors.delete(office.notice_path(birch)).text_at("error") == "closed"
  })
}

test "when a notice ends as the sale is terminated for default, only one of the two succeeds" {
  is_paid = each(false, true)
  with_server(() => {
    office = open_office()
    birch = office.sale(due: 30, deposit_paid: 30_000)
    _ = serve(office.vendors, birch, "deposit", -20)
    notice = office.notice_path(birch)
    replies = simulate(only: [], () => tasks.map_index(2, i => {
      if i == 0 { return terminate(office.agent, birch, "default").status() }
      if is_paid { return pay_deposit(office.agent, birch, 40_000).status() }
      office.vendors.delete(notice).status()
    }))

    expect replies.has(200) and replies.has(409)
  })
}
