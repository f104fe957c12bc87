import tasks
import server/scenarios { day, kill, start, wait }
import ../holdups { Cause }
import ../money { Aud }
import ../samples { date_of }
import ../views { ExtensionView }
import ../scene {
  Office, Terms, add_fund, agree_to, appoint, correct_sale, enter_sale, log_in, on_day, open_office,
  settle, sign_up, with_server,
}

with scenarios

test "an extension takes effect once both sides have named the same date" {
  with_server(() => {
    office = open_office()
    id = office.sale("1 Ash St")
    expect agree_to(office.agent, id, due: 19).status() == 403
    expect agree_to(office.buyers, id, due: 9).text_at("error") == "not_later"
    for (client, due) in [(office.buyers, 19), (office.buyers, 19), (office.vendors, 14)] {
      sale = agree_to(client, id, due)
      expect sale.text_at("settlement_date") == on_day(9)
      expect sale.text_at("extension_offer.settlement_date") == on_day(due)
    }

    sale = agree_to(office.buyers, id, due: 14)
    expect sale.text_at("settlement_date") == on_day(14) and not sale.contains("extension_offer")
    expect sale.text_at("contract.settlement_date") == on_day(9)
    expect sale.text_at("default_notices.0.from") == on_day(17)
  })
}

test "an extension keeps the names of the two who agreed, whatever becomes of them" {
  with_server(() => {
    (pat, ann, bea, bob) = (log_in("pat"), sign_up("ann"), sign_up("bea"), sign_up("bob"))
    id = enter_sale(pat, Terms { due: 10 })
    for (name, side) in [("bob", "buyer"), ("bea", "buyer"), ("ann", "vendor")] {
      appoint(pat, id, name, side)
    }

    first = `{"buyer":"bea","vendor":"ann"}`
    for client in [bob, bea] { _ = agree_to(client, id, due: 15) }
    expect agree_to(ann, id, due: 15).json_at("extensions.0.agreed_by") == first
    expect pat.delete("/sales/{id}/representatives/bea").json_at("extensions.0.agreed_by") == first

    kill()
    start([])
    for client in [ann, bob] { _ = agree_to(client, id, due: 18) }
    for client in [pat, ann, bob] {
      sale = client.get("/sales/{id}")
      expect sale.json_at("extensions.0.agreed_by") == first
      expect sale.json_at("extensions.1.agreed_by") == `{"buyer":"bob","vendor":"ann"}`
    }
  })
}

test "an offer that's accepted as its maker is removed names them, or isn't agreed" {
  with_server(() => {
    office = open_office()
    id = office.sale("1 Ash St")
    _ = agree_to(office.buyers, id, due: 19)
    replies = simulate(only: [], () => tasks.map_index(2, i => {
      if i == 0 {
        agree_to(office.vendors, id, due: 19)
      } else {
        office.agent.delete("/sales/{id}/representatives/bea")
      }
    }))

    expect replies.all(reply => reply.status() == 200)
    sale = office.agent.get("/sales/{id}")
    if sale.int_at("extensions.size") == 0 {
      expect sale.text_at("extension_offer.side") == "vendor"
    } else {
      expect sale.json_at("extensions.0.agreed_by") == `{"buyer":"bea","vendor":"vic"}`
    }
  })
}

test "an extension from before names were kept shows null" {
  extension = ExtensionView { settlement_date: date_of(19), agreed_on: date_of(0), agreed_by: none }
  expect json.encode(extension)
    == `{"settlement_date":"2027-03-20","agreed_on":"2027-03-01","agreed_by":null}`
}

test "interest counts from the extended date, which can't be in the past" {
  with_server(() => {
    office = open_office()
    id = office.sale("1 Ash St")
    wait(day * 14)
    expect agree_to(office.buyers, id, due: 13).text_at("error") == "not_later"
    expect agree_to(office.buyers, id, due: 15).json_at("owed.interest") == "1000.00"
    expect agree_to(office.vendors, id, due: 15).json_at("owed.interest") == "0.00"
    wait(day * 2)
    expect office.agent.get("/sales/{id}").json_at("owed.interest") == "200.00"
  })
}

test "an agreed extension can't be brought forward, and a sale has at most 100" {
  with_server(() => {
    office = open_office()
    (ash, sides) = (office.sale(due: 0, funds: 730_000), [office.buyers, office.vendors])
    for side in sides { _ = agree_to(side, ash, due: 20) }
    for side in sides {
      expect agree_to(side, ash, due: 10).text_at("error") == "not_later"
    }

    expect correct_sale(office.agent, ash, Terms { due: 10 }).text_at("error") == "extended"
    expect settle(office.agent, [ash]).text_at("error") == "not_due"

    for due in 21..=119 {
      for side in sides { expect agree_to(side, ash, due).status() == 200 }
    }

    expect office.agent.get("/sales/{ash}").int_at("extensions.size") == 100
    for side in sides {
      expect agree_to(side, ash, due: 120).text_at("error") == "too_many"
    }
  })
}

test "an offer ends when it's declined, or when whoever made it is removed" {
  with_server(() => {
    office = open_office()
    id = office.sale("1 Ash St")
    _ = agree_to(office.buyers, id, due: 19)
    expect office.vendors.delete("/sales/{id}/extension").status() == 200
    expect office.vendors.delete("/sales/{id}/extension").status() == 404

    // So nobody can change sides and accept their own offer.
    expect agree_to(office.vendors, id, due: 19).text_at("settlement_date") == on_day(9)
    _ = office.agent.delete("/sales/{id}/representatives/vic")
    appoint(office.agent, id, "vic", "buyer")
    expect agree_to(office.vendors, id, due: 19).text_at("settlement_date") == on_day(9)
  })
}

test "when both sides agree at the same time, there's one extension" {
  with_server(() => {
    office = open_office()
    (id, sides) = (office.sale("1 Ash St"), [office.buyers, office.vendors])
    _ = simulate(only: [], () => tasks.map_index(2, i => agree_to(sides[i], id, due: 19)))
    sale = office.agent.get("/sales/{id}")
    expect sale.int_at("extensions.size") == 1
    expect sale.json_at("extensions.0.agreed_by") == `{"buyer":"bea","vendor":"vic"}`
  })
}

test "an extension changes one contract, and flags the sales that it endangers until they're safe" {
  with_server(() => {
    office = open_office()
    sold = office.sale("1 Ash St", funds: 730_000)
    next = office.sale("2 Birch St", funds: 230_000)
    last = office.sale("3 Cedar St", funds: 230_000)
    unhurried = office.sale("4 Dune St", due: 19, funds: 630_000)
    office.link(sold, next, 500_000)
    office.link(next, last, 500_000)
    office.link(sold, unhurried, 100_000)

    offered = agree_to(office.buyers, sold, due: 19)
    expect offered.json_at("extension_offer.would_endanger") == json.encode([next, last])
    expect office.agent.get("/board").int_at("endangered.size") == 0

    agreed = agree_to(office.vendors, sold, due: 19)
    expect agreed.json_at("outlook.endangers") == json.encode([next, last])
    expect office.agent.get("/board").json_at("endangered") == json.encode([next, last])
    for id in [next, last] {
      expect office.buyers.get("/sales/{id}").text_at("settlement_date") == on_day(9)
      expect office.outlook(id).text_at("endangered_by.0") == sold
      expect office.outlook(id).json_at("shortfall") == "2000.00"
      expect office.outlook(id).json_at("needed_to_be_on_time") == "500000.00"
    }

    // The one gets its own extension, which endangers the other until that finds a bridging loan.
    for side in [office.buyers, office.vendors] { _ = agree_to(side, next, due: 19) }
    expect office.outlook(last).json_at("endangered_by") == json.encode([next])
    _ = add_fund(office.buyers, last, 500_000)
    expect office.agent.get("/board").int_at("endangered.size") == 0
  })
}

test "a sale is flagged even if its own funds haven't been recorded yet" {
  with_server(() => {
    office = open_office()
    (sold, bought) = (office.sale("1 Ash St"), office.sale("2 Birch St"))
    office.link(sold, bought, 500_000)
    for side in [office.buyers, office.vendors] { _ = agree_to(side, sold, due: 10) }
    expect office.outlook(bought).text_at("endangered_by.0") == sold
  })
}

// Ash pays for Birch, which is due on day 9, and Birch pays for Cedar, which is due on day 15.
// Ash's loan comes on day 18.
fn chain_with_late_loan(office: Office, ash_due: Int) -> (Text, Text, Text) {
  ash = office.sale("1 Ash St", ash_due)
  birch = office.sale("2 Birch St", funds: 230_000)
  cedar = office.sale("3 Cedar St", due: 15, funds: 240_000)
  _ = add_fund(office.buyers, ash, 735_000, on: 18)
  office.link(ash, birch, 500_000)
  office.link(birch, cedar, 500_000)
  (ash, birch, cedar)
}

fn causes_of(office: Office, id: Str) -> List<Cause> {
  json.decode<List<Cause>>(office.outlook(id).json_at("held_up_by"))
}

test "a flag outlasts the extended date, and ends when the sale no longer waits" {
  with_server(() => {
    office = open_office()
    (ash, birch, cedar) = chain_with_late_loan(office, ash_due: 9)
    for side in [office.buyers, office.vendors] { _ = agree_to(side, ash, due: 13) }
    today = each(12, 13, 14, 17)
    wait(day * today)
    for id in [birch, cedar] {
      expect office.outlook(id).json_at("endangered_by") == json.encode([ash])
      expect causes_of(office, id).has(Cause { sale: ash, reason: :extended })
    }

    expect office.outlook(ash).json_at("endangers") == json.encode([birch, cedar])
    expect office.outlook(birch).json_at("shortfall") == "1800.00"
    for path in ["/board", "/sales/{ash}/chain?late_until={on_day(19)}"] {
      expect office.agent.get(path).json_at("endangered") == json.encode([birch, cedar])
    }

    // This stands in for Ash's proceeds, and pays the interest so far.
    _ = add_fund(office.buyers, birch, Aud(500_000 + 200 * (today - 9)), on: today)
    expect office.outlook(birch).text_at("status") == "ready"
    expect office.outlook(cedar).text_at("status") == if today < 15 { "on_track" } else { "ready" }
    expect office.outlook(ash).int_at("endangers.size") == 0
    expect office.agent.get("/board").int_at("endangered.size") == 0
  })
}

test "a sale that was always due later is still a cause once its date has passed, and flags none" {
  with_server(() => {
    office = open_office()
    (ash, birch, _) = chain_with_late_loan(office, ash_due: 13)
    wait(day * 14)
    expect causes_of(office, birch).has(Cause { sale: ash, reason: :due_later })
    expect office.agent.get("/board").int_at("endangered.size") == 0
  })
}

test "an offer to extend until today shows whom it would endanger" {
  with_server(() => {
    office = open_office()
    (ash, birch, cedar) = chain_with_late_loan(office, ash_due: 9)
    wait(day * 13)
    offered = agree_to(office.buyers, ash, due: 13)
    expect offered.json_at("extension_offer.would_endanger") == json.encode([birch, cedar])
  })
}

test "a sale that waits on the extended one stays flagged when the sale between them is ready" {
  with_server(() => {
    office = open_office()
    (ash, birch, cedar) = chain_with_late_loan(office, ash_due: 9)
    office.link(ash, cedar, 250_000)
    office.link(birch, cedar, 250_000)
    _ = add_fund(office.buyers, birch, 501_400, on: 16)
    for side in [office.buyers, office.vendors] { _ = agree_to(side, ash, due: 13) }
    expect office.agent.get("/board").json_at("endangered") == json.encode([birch, cedar])

    wait(day * 16)
    expect office.outlook(birch).text_at("status") == "ready"
    expect office.agent.get("/board").json_at("endangered") == json.encode([cedar])
  })
}
