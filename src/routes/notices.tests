import json
import tasks
import server/scenarios { day, kill, start, wait }
import ../money { Aud }
import ../scene {
  Office, Terms, add_fund, agree_to, correct_sale, fund_json, on_day, open_office, pay_deposit,
  serve, settle, sign_up, statuses, terminate, with_server,
}

with scenarios

// ## Serving and withdrawing

test "the vendor's side serves a notice once the contract allows, and both sides see it" {
  with_server(() => {
    office = open_office()
    (ash, _) = office.overdue_pair()
    expect serve(office.vendors, ash, "settlement", -8).text_at("error") == "too_early"
    expect serve(office.vendors, ash, "settlement", 1).text_at("error") == "in_the_future"
    expect serve(office.vendors, ash, "deposit", -2).text_at("error") == "too_early"
    expect serve(office.buyers, ash, "settlement", -2).status() == 403
    expect serve(office.agent, ash, "settlement", -2).status() == 403
    expect serve(sign_up("sam"), ash, "settlement", -2).status() == 404
    expect serve(office.vendors, ash, "rudeness", -2).status() == 400
    expect serve(office.vendors, ash, "settlement", -2, costs: -0.01).status() == 400

    served = office.serve_on(ash)
    notice = json.object()
      .put("id", served.text_at("served_notices.0.id"))
      .put("ground", "settlement")
      .put("served_on", on_day(-2))
      .put("costs", Aud(550))
      .put("remedy_by", on_day(12))
      .put("status", "running")
      .finish()
    expect served.json_at("owed.interest") == "2000.00" and served.json_at("owed.costs") == "550.00"
    expect served.json_at("owed.total") == "732550.00"
    expect served.json_at("proceeds.net") == "730000.00"
    expect office.serve_on(ash).text_at("error") == "already_served"

    kill()
    start([])
    for client in [office.agent, office.buyers, office.vendors] {
      expect client.get("/sales/{ash}").json_at("served_notices") == "[{notice}]"
    }

    expect office.agent.get("/board").json_at("delayed.0.served_notices") == "[{notice}]"
  })
}

test "a notice runs through its last day, and still stands once it has expired" {
  with_server(() => {
    office = open_office()
    ash = office.sale(due: -10)
    body = json.object().put("ground", "settlement").put("served_on", on_day(-7)).finish()
    expect office.vendors.post("/sales/{ash}/notices", body).json_at("served_notices.0.costs")
      == "0.00"

    wait(day * 7)
    expect statuses(office.buyers.get("/sales/{ash}")) == ["running"]
    wait(day)
    expect statuses(office.buyers.get("/sales/{ash}")) == ["expired"]
    expect office.serve_on(ash).text_at("error") == "already_served"
  })
}

test "a contract gives 1 to 365 days to remedy, and 14 if it doesn't say" {
  with_server(() => {
    office = open_office()
    ash = office.sale(due: -10)
    expect office.agent.get("/sales/{ash}").int_at("contract.remedy_days") == 14
    for (days, status) in [(0, 400), (366, 400), (1, 200), (365, 200)] {
      expect correct_sale(office.agent, ash, Terms { due: -10, remedy_days: days }).status()
        == status
    }

    expect office.serve_on(ash).text_at("served_notices.0.remedy_by") == on_day(363)
  })
}

test "only the vendor's side withdraws a notice, and a sale has at most 20" {
  with_server(() => {
    office = open_office()
    ash = office.sale(due: -10)
    for at in 0..20 {
      expect statuses(office.serve_on(ash))[at] == "running"
      expect statuses(office.vendors.delete(office.notice_path(ash, at)))[at] == "withdrawn"
    }

    expect office.serve_on(ash).text_at("error") == "too_many"
    notice = office.notice_path(ash)
    expect office.buyers.delete(notice).status() == 403
    expect office.agent.delete(notice).status() == 403
    expect office.vendors.delete(notice).status() == 200
    expect office.vendors.delete("/sales/{ash}/notices/none").status() == 404
  })
}

test "when two people serve a notice at once, only one of the two stands" {
  with_server(() => {
    office = open_office()
    (ash, _) = office.overdue_pair()
    replies = simulate(only: [], () => tasks.map_index(2, i => {
      serve(if i == 0 { office.vendors } else { office.linker }, ash, "settlement", -2).status()
    }))

    expect replies.has(200) and replies.has(409)
    expect statuses(office.agent.get("/sales/{ash}")) == ["running"]
  })
}

// ## Extensions

test "an agreed extension withdraws a settlement notice, and an offer doesn't" {
  first = each(0, 1)
  with_server(() => {
    office = open_office()
    (ash, _) = office.overdue_pair(ash_due: -30)
    sides = [office.buyers, office.vendors]
    expect statuses(serve(office.vendors, ash, "settlement", -20, costs: 550)) == ["expired"]
    expect statuses(agree_to(sides[first], ash, due: 12)) == ["expired"]
    expect office.agent.get("/board").int_at("at_risk.size") == 2
    extended = agree_to(sides[1 - first], ash, due: 12)
    expect statuses(extended) == ["withdrawn"] and extended.json_at("owed.total") == "730000.00"
    expect office.agent.get("/board").int_at("at_risk.size") == 0
    expect office.serve_on(ash).text_at("error") == "too_early"
  })
}

test "once a settlement notice is entered, an extension takes the vendor's agreement afresh" {
  with_server(() => {
    office = open_office()
    ash = office.sale(due: -30)
    _ = agree_to(office.vendors, ash, due: 5)
    expect serve(office.vendors, ash, "settlement", -28).text_at("error") == "too_early"
    expect office.buyers.get("/sales/{ash}").text_at("extension_offer.side") == "vendor"
    served = serve(office.vendors, ash, "settlement", -15, costs: 550)
    expect statuses(served) == ["expired"] and not served.contains("extension_offer")

    offered = agree_to(office.buyers, ash, due: 5)
    expect offered.text_at("extension_offer.side") == "buyer"
    expect statuses(offered) == ["expired"] and offered.json_at("owed.total") == "736550.00"
    extended = agree_to(office.vendors, ash, due: 5)
    expect statuses(extended) == ["withdrawn"] and extended.json_at("owed.total") == "730000.00"
  })
}

test "a buyer's offer outlasts any notice, and a vendor's outlasts a deposit notice" {
  (side, ground) = each(("buyer", "settlement"), ("buyer", "deposit"), ("vendor", "deposit"))
  with_server(() => {
    office = open_office()
    ash = office.sale(due: -30, deposit_paid: 30_000)
    _ = agree_to(if side == "buyer" { office.buyers } else { office.vendors }, ash, due: 5)
    expect serve(office.vendors, ash, ground, -15).text_at("extension_offer.side") == side
  })
}

test "when a notice is entered as the vendor's offer is accepted, only one of them takes effect" {
  with_server(() => {
    office = open_office()
    ash = office.sale(due: -30)
    _ = agree_to(office.vendors, ash, due: 5)
    replies = simulate(only: [], () => tasks.map_index(2, i => {
      if i == 0 { office.serve_on(ash) } else { agree_to(office.buyers, ash, due: 5) }
    }))

    sale = office.agent.get("/sales/{ash}")
    if replies[0].status() == 200 {
      expect statuses(sale) == ["running"] and sale.int_at("extensions.size") == 0
    } else {
      expect replies[0].text_at("error") == "too_early" and sale.int_at("extensions.size") == 1
    }
  })
}

test "whom an offer would endanger allows for the costs that agreeing would cancel" {
  with_server(() => {
    office = open_office()
    (ash, birch) = office.overdue_pair(loan: 730_000, loan_day: 0)
    cedar = office.sale("3 Cedar St", due: 40)
    expect add_fund(office.buyers, birch, 730_000).status() == 200
    expect office.vendors.delete("/sales/{ash}/promises/{birch}").status() == 200
    office.link(ash, cedar, 729_000)
    office.link(ash, birch, 1_000)
    expect add_fund(office.buyers, cedar, 1_000).status() == 200
    _ = office.serve_on(ash)

    // Ash would pass Birch's date, and be in time for Cedar only without the costs.
    offered = agree_to(office.buyers, ash, due: 35)
    expect offered.json_at("extension_offer.would_endanger") == "[]"
    expect agree_to(office.vendors, ash, due: 35).json_at("outlook.endangers") == "[]"
  })
}

// ## Deposits

test "a deposit notice outlasts an extension, and stays remedied once the deposit has been paid" {
  with_server(() => {
    office = open_office()
    (_, birch) = office.overdue_pair(birch_deposit: 30_000)
    expect statuses(serve(office.vendors, birch, "deposit", -20, costs: 330)) == ["expired"]
    _ = agree_to(office.buyers, birch, due: 40)
    expect statuses(agree_to(office.vendors, birch, due: 40)) == ["expired"]

    paid = pay_deposit(office.agent, birch, 40_000, on: 0)
    expect statuses(paid) == ["remedied"] and paid.json_at("owed.total") == "730330.00"
    expect terminate(office.agent, birch, "default").text_at("error") == "no_expired_notice"

    payment = "/sales/{birch}/deposits/{paid.text_at("deposit.payments.1.id")}"
    expect statuses(office.agent.delete(payment)) == ["remedied"]
    expect terminate(office.agent, birch, "default").text_at("error") == "no_expired_notice"

    again = serve(office.vendors, birch, "deposit", 0, costs: 220)
    expect statuses(again) == ["remedied", "running"]
    expect again.text_at("served_notices.1.remedy_by") == on_day(14)
    expect again.json_at("owed.total") == "770550.00"

    expect statuses(pay_deposit(office.agent, birch, 39_999.99, on: -2)) == ["remedied", "running"]
    withdrawn = office.vendors.delete(office.notice_path(birch))
    expect statuses(withdrawn) == ["withdrawn", "running"]
    expect withdrawn.json_at("owed.costs") == "220.00"
  })
}

// Ash is due today, and none of its deposit is paid. That was due on day -10, and a notice was
// served on day -2.
fn Office.sale_under_notice(self) -> Text {
  id = @enter(Terms { deposit_due: -10, due: 0 })
  expect statuses(serve(@vendors, id, "deposit", -2, costs: 330)) == ["running"]
  id
}

test "a deposit that came before its notice was served withdraws it, even once it's remedied" {
  is_on_time = each(false, true)
  with_server(() => {
    office = open_office()
    ash = office.sale_under_notice()
    _ = add_fund(office.buyers, ash, 730_000)
    if not is_on_time {
      late = pay_deposit(office.agent, ash, 70_000, on: -2)
      expect statuses(late) == ["remedied"] and late.text_at("outlook.status") == "stuck"
      expect late.json_at("outlook.shortfall") == "330.00"
      _ = office.agent.delete("/sales/{ash}/deposits/{late.text_at("deposit.payments.0.id")}")
    }

    paid = pay_deposit(office.agent, ash, 70_000, on: if is_on_time { -10 } else { -3 })
    expect statuses(paid) == ["withdrawn"] and paid.json_at("owed.total") == "730000.00"
    expect paid.text_at("outlook.status") == "ready"

    payment = "/sales/{ash}/deposits/{paid.text_at("deposit.payments.0.id")}"
    expect statuses(office.agent.delete(payment)) == ["withdrawn"]
  })
}

test "a notice is only remedied if part of the deposit came after it, whichever part is entered last" {
  first = each(0, 1)
  with_server(() => {
    office = open_office()
    ash = office.sale_under_notice()
    payments: List<(Aud, Int)> = [(30_000, -10), (40_000, -1)]
    for (amount, on) in [payments[first], payments[1 - first]] {
      _ = pay_deposit(office.agent, ash, amount, on)
    }

    sale = office.agent.get("/sales/{ash}")
    expect statuses(sale) == ["remedied"] and sale.json_at("owed.total") == "730330.00"
  })
}

// ## Corrections

// With 9 days of grace the notice would be early, which no longer matters once it's withdrawn.
test "correcting the deposit to what came before a notice withdraws it" {
  grace_days = each(2, 9)
  with_server(() => {
    office = open_office()
    ash = office.sale_under_notice()
    expect statuses(pay_deposit(office.agent, ash, 30_000, on: -10)) == ["running"]
    terms = Terms { deposit: 30_000, deposit_due: -10, due: 0, grace_days }
    corrected = correct_sale(office.agent, ash, terms)
    expect statuses(corrected) == ["withdrawn"] and corrected.json_at("owed.total") == "770000.00"
  })
}

test "a correction can't make a notice early, or bring its last day forward" {
  with_server(() => {
    office = open_office()
    (ash, _) = office.overdue_pair()
    agent = office.agent
    _ = office.serve_on(ash)
    expect correct_sale(agent, ash, Terms { due: -10, grace_days: 7 }).status() == 200
    expect correct_sale(agent, ash, Terms { due: -10, grace_days: 8 }).text_at("error")
      == "notice_served"
    expect correct_sale(agent, ash, Terms { due: -4 }).text_at("error") == "notice_served"
    expect agent.get("/sales/{ash}").int_at("contract.grace_days") == 7

    corrected = correct_sale(agent, ash, Terms { due: -10, remedy_days: 1 })
    expect statuses(corrected) == ["running"]
    expect corrected.text_at("served_notices.0.remedy_by") == on_day(12)
    expect correct_sale(agent, ash, Terms { due: -10, remedy_days: 0 }).status() == 400

    _ = office.vendors.delete(office.notice_path(ash))
    expect correct_sale(agent, ash, Terms { due: -10, grace_days: 8 }).status() == 200
  })
}

test "a correction gives a notice the time that the contract does, and never takes any away" {
  with_server(() => {
    office = open_office()
    ash = office.sale(due: -10)
    _ = correct_sale(office.agent, ash, Terms { due: -10, remedy_days: 1 })
    _ = add_fund(office.buyers, ash, 740_000, on: 5)
    served = office.serve_on(ash)
    expect statuses(served) == ["expired"]
      and served.json_at("outlook.at_risk_from") == json.encode([ash])
    expect served.text_at("served_notices.0.remedy_by") == on_day(-1)

    for (days, last_day) in [(14, 12), (5, 12), (20, 18)] {
      corrected = correct_sale(office.agent, ash, Terms { due: -10, remedy_days: days })
      expect corrected.text_at("served_notices.0.remedy_by") == on_day(last_day)
      expect statuses(corrected) == ["running"]
        and corrected.json_at("outlook.at_risk_from") == "[]"
      expect terminate(office.agent, ash, "default").text_at("error") == "no_expired_notice"
    }
  })
}

test "a correction moves only a notice that stands, which may have expired even so" {
  with_server(() => {
    office = open_office()
    ash = office.sale(due: -30)
    _ = correct_sale(office.agent, ash, Terms { due: -30, remedy_days: 1 })
    _ = serve(office.vendors, ash, "settlement", -20)
    _ = office.vendors.delete(office.notice_path(ash))
    _ = serve(office.vendors, ash, "settlement", -15)

    corrected = correct_sale(office.agent, ash, Terms { due: -30, remedy_days: 14 })
    expect corrected.text_at("served_notices.0.remedy_by") == on_day(-19)
    expect corrected.text_at("served_notices.1.remedy_by") == on_day(-1)
    expect statuses(corrected) == ["withdrawn", "expired"]
    expect terminate(office.agent, ash, "default").text_at("termination.deposit_to") == "vendor"
  })
}

test "a correction that leaves no deposit owing remedies a notice, which still can't be made early" {
  with_server(() => {
    office = open_office()
    birch = office.sale(due: 30, deposit_paid: 20_000)
    agent = office.agent
    _ = serve(office.vendors, birch, "deposit", -20)
    _ = pay_deposit(agent, birch, 10_000, on: -20)
    expect statuses(correct_sale(agent, birch, Terms { due: 30, deposit: 30_000 })) == ["remedied"]
    expect statuses(correct_sale(agent, birch, Terms { due: 30, grace_days: 19 })) == ["remedied"]
    expect correct_sale(agent, birch, Terms { due: 30, grace_days: 20 }).text_at("error")
      == "notice_served"
  })
}

test "a correction that remedies a notice doesn't also give it more time" {
  cases: List<(Aud, Text, Int)> = [(30_000, "remedied", -19), (70_000, "running", 10)]
  (deposit, status, last_day) = each(cases)
  with_server(() => {
    office = open_office()
    ash = office.enter(Terms { due: 0, remedy_days: 1 })
    _ = pay_deposit(office.agent, ash, 30_000, on: -20)
    expect statuses(serve(office.vendors, ash, "deposit", -20, costs: 330)) == ["expired"]

    corrected = correct_sale(office.agent, ash, Terms { deposit, due: 0, remedy_days: 30 })
    expect statuses(corrected) == [status] and corrected.json_at("owed.total") == "770330.00"
    expect corrected.text_at("served_notices.0.remedy_by") == on_day(last_day)
  })
}

test "correcting the deposit to nothing withdraws its notice for good" {
  with_server(() => {
    office = open_office()
    ash = office.sale(due: 0, deposit_paid: 0)
    expect statuses(serve(office.vendors, ash, "deposit", -2, costs: 330)) == ["running"]
    for deposit in [Aud(0), 70_000] {
      corrected = correct_sale(office.agent, ash, Terms { deposit, due: 0 })
      expect statuses(corrected) == ["withdrawn"] and corrected.json_at("owed.total") == "800000.00"
    }
  })
}

// ## Settling

test "a sale isn't ready, or settled, a cent short of its notice's costs" {
  with_server(() => {
    office = open_office()
    (ash, _) = office.overdue_pair(loan: 732_549.99, loan_day: -10)
    expect office.outlook(ash).text_at("status") == "ready"
    served = office.serve_on(ash)
    expect served.text_at("outlook.status") == "stuck"
    expect served.json_at("outlook.shortfall") == "0.01"
    expect served.json_at("outlook.needed_to_be_on_time") == "0.01"
    expect settle(office.agent, [ash]).text_at("error") == "not_covered"

    loan = "/sales/{ash}/funds/{office.buyers.get("/sales/{ash}").text_at("funds.0.id")}"
    expect office.buyers.put(loan, fund_json(732_550, on: -10)).text_at("outlook.status") == "ready"
    expect settle(office.agent, [ash], on: -3).text_at("error") == "not_due"
    expect settle(office.agent, [ash]).status() == 200

    settled = office.buyers.get("/sales/{ash}")
    expect settled.json_at("termination") == "null"
    expect statuses(settled) == ["remedied"] and settled.json_at("owed.costs") == "550.00"
    expect office.vendors.delete(office.notice_path(ash)).status() == 409
    expect office.serve_on(ash).text_at("error") == "closed"
  })
}

test "a settlement may be dated on the day of a notice, or before one that's withdrawn" {
  is_withdrawn = each(false, true)
  with_server(() => {
    office = open_office()
    (ash, _) = office.overdue_pair(loan_day: -10)
    _ = office.serve_on(ash)
    if is_withdrawn { _ = office.vendors.delete(office.notice_path(ash)) }
    expect settle(office.agent, [ash], on: if is_withdrawn { -3 } else { -2 }).status() == 200
    expect office.agent.get("/sales/{ash}").json_at("owed.total")
      == if is_withdrawn { "731400.00" } else { "732150.00" }
  })
}
