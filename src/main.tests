// Tests of the server as a whole. These find each route by themselves.
import json
import server/access_test { Customer }
import server/request_search
import server/scenarios { Reply, TestClient }
import ./contract { Contract }
import ./money { Aud }
import ./scene {
  Terms, add_fund, agree_to, appoint, correct_sale, enter_sale, fund_json, give_credit, log_in,
  pay_deposit, promise, serve, set_net, settle, sign_up, terminate, with_server,
}

with scenarios

// A customer is a firm of conveyancers, which mustn't see or change another firm's sales.
fn set_up_customer(name: Str) -> Customer {
  pat = log_in("pat")
  (ours, theirs, spare) = (sign_up(name), sign_up("{name}_other"), sign_up("{name}_spare"))
  sold = enter_sale(pat, Terms { address: "1 {name} St", deposit_due: 1 })
  appoint(pat, sold, name, "vendor")
  appoint(pat, sold, "{name}_other", "buyer")
  appoint(pat, sold, "{name}_spare", "buyer")
  bounced = pay_deposit(pat, sold, 1).text_at("deposit.payments.0.id")
  expect pat.delete("/sales/{sold}/deposits/{bounced}").status() == 200
  expect pay_deposit(pat, sold, 60_000).status() == 200

  loan = "/sales/{sold}/funds/{add_fund(theirs, sold, 1).text_at("funds.0.id")}"
  expect theirs.put(loan, fund_json(2, on: 4)).status() == 200
  expect theirs.delete(loan).status() == 200
  expect add_fund(theirs, sold, 740_000).status() == 200

  bought = enter_sale(pat, Terms { address: "2 {name} St" })
  expect correct_sale(pat, bought, Terms { address: "2 {name} Street" }).status() == 200
  appoint(pat, bought, name, "buyer")
  expect set_net(ours, sold, 800_000).status() == 200
  for amount in [Aud(2_000), 0] { expect give_credit(ours, sold, amount).status() == 200 }
  expect promise(ours, sold, bought, 1).status() == 200
  expect ours.delete("/sales/{sold}/promises/{bought}").status() == 200
  expect promise(ours, sold, bought, 800_000).status() == 200

  expect agree_to(theirs, sold, due: 10).status() == 200
  expect ours.delete("/sales/{sold}/extension").status() == 200
  for client in [ours, theirs] { expect agree_to(client, sold, due: 11).status() == 200 }

  finished = enter_sale(pat, Terms { address: "3 {name} St", due: 0 })
  appoint(pat, finished, name, "buyer")
  expect add_fund(ours, finished, 900_000).status() == 200
  expect settle(pat, [finished]).status() == 200

  defaulted = enter_sale(pat, Terms { address: "4 {name} St", due: -28 })
  appoint(pat, defaulted, name, "vendor")
  notice = serve(ours, defaulted, "settlement", -1, costs: 550).text_at("served_notices.0.id")
  expect ours.delete("/sales/{defaulted}/notices/{notice}").status() == 200
  expect serve(ours, defaulted, "deposit", -20, costs: 330).status() == 200
  expect terminate(pat, enter_sale(pat, Terms { address: "5 {name} St" })).status() == 200

  // The tests repeat these requests, so they name nobody above, who would then see every sale.
  _ = sign_up("{name}_agent")
  expect pat.put("/agents/{name}_agent", "").status() == 204
  expect pat.delete("/agents/{name}_agent").status() == 204

  // This ends its caller's tokens, so it's sent by nobody above.
  new_password = "old_password={name}_wary+password&new_password=a+new+password"
  expect sign_up("{name}_wary").post("/password", new_password, :form).status() == 200
  Customer {
    people: [ours, theirs],
    staff: [pat],
    staff_only: [
      "POST /sales", "/settlements", "/board", "/sales/:id/contract", "/sales/:id/chain",
      "/sales/:id/termination", "/agents/*", "/sales/:id/representatives/*",
      "/sales/:id/deposits/*",
    ],
    leavers: [(spare, pat.new_request("DELETE", "/sales/{sold}/representatives/{name}_spare", ""))],
  }
}

test "each route keeps customers apart" {
  set_time_limit(5m)
  access_test.run(with_server, set_up_customer)
}

test "no sequence of requests breaks a rule" (seed: request_search.Seed) {
  set_time_limit(120s)
  request_search.run(with_server, seed, set_up_customer)
}

// Starts the server on the files that an earlier build wrote. Kim is added as a principal.
fn with_old_data(old_files: [(Str, [u8])], scene: fn(TestClient)) {
  paths = old_files.map(((name, _)) => "data/{name}")
  files = List.filled_by(paths.size, at => (paths[at][..], old_files[at].1))
  settings = ["PRINCIPAL_NAME=kim", "PRINCIPAL_PASSWORD=kim password"]
  scenarios.run(main, settings: settings, files: files, () => scene(log_in("kim")))
}

// The last build without notices wrote these on 2027-01-07. Their three sales were due on
// 2026-12-28. One is open, one settled two days late, and one was terminated ten days late.
const before_notices = embed "old_data/before_notices/"

test "data from before there were notices opens, and each sale owes what it did" {
  with_old_data(before_notices, kim => {
    listed = kim.get("/sales")
    for at, (state, total) in [
      ("open", "742600.00"),
      ("settled", "730400.00"),
      ("terminated", "732000.00"),
    ] {
      sale = kim.get("/sales/{listed.text_at("sales.{at}.id")}")
      expect sale.text_at("state") == state and sale.json_at("owed.total") == total
      expect sale.int_at("contract.remedy_days") == 14 and sale.json_at("served_notices") == "[]"
      expect sale.json_at("termination") == "null" and sale.json_at("owed.credit") == "0.00"
    }
  })
}

// The last build without credits wrote these on 2027-01-07. Ash was due on 2026-12-28, has a notice
// that cost $550, and has promised $300,000 of its $500,000 to Birch. Birch has no net proceeds.
// Cedar settled two days late, and all of its proceeds are promised.
const before_credits = embed "old_data/before_credits/"

test "data from before there were credits opens, and each sale owes and leaves what it did" {
  with_old_data(before_credits, kim => {
    listed = kim.get("/sales")
    for at, (total, unpromised) in [
      ("743150.00", "200000.00"),
      ("730000.00", "0.00"),
      ("730400.00", "0.00"),
    ] {
      sale = kim.get("/sales/{listed.text_at("sales.{at}.id")}")
      expect sale.json_at("owed.credit") == "0.00" and sale.json_at("owed.total") == total
      expect sale.json_at("proceeds.unpromised") == unpromised
    }

    ash = listed.text_at("sales.0.id")
    appoint(kim, ash, "kim", "vendor")
    credited = give_credit(kim, ash, 2_000)
    expect credited.json_at("owed.total") == "741150.00"
    expect credited.json_at("proceeds.unpromised") == "198000.00"
  })
}

// The last build that allowed duplicates wrote these on 2027-01-07. Their sales were due on
// 2026-12-28, and the first two are copies of Ash. Birch's deposit notice cost $330, and was
// remedied by a payment that came before it. Cedar's notice of 2027-01-05 gave one day, which was
// then corrected to 90. Amy, a dismissed agent, acts for its vendor, and made an offer before that.
const before_duplicates = embed "old_data/before_duplicates/"

// The id of the sale at this place in the list.
fn nth_sale(agent: TestClient, at: Int) -> Text { agent.get("/sales").text_at("sales.{at}.id") }

fn correct_price(agent: TestClient, id: Str) -> Reply {
  stored = json.decode<Contract>(agent.get("/sales/{id}").json_at("contract"))
  agent.put("/sales/{id}/contract", json.encode(Contract { ..stored, price: 810_000 }))
}

test "copies of a contract in older data stay, and another is refused until both are terminated" {
  with_old_data(before_duplicates, kim => {
    copies = [nth_sale(kim, 0), nth_sale(kim, 1)]
    contract = kim.get("/sales/{copies[0]}").json_at("contract")
    for id in copies {
      expect kim.get("/sales/{id}").json_at("owed.total") == "742600.00"
      expect correct_price(kim, id).json_at("contract.price") == "810000.00"
    }

    for id in copies {
      expect kim.post("/sales", contract).text_at("error") == "duplicate"
      expect terminate(kim, id).status() == 200
    }

    expect kim.post("/sales", contract).status() == 201
  })
}

test "notices, offers and appointments in older data stay as they were until they're changed" {
  with_old_data(before_duplicates, kim => {
    (birch, cedar) = (nth_sale(kim, 2), nth_sale(kim, 3))
    for id in [birch, cedar] { appoint(kim, id, "kim", "buyer") }
    remedied = add_fund(kim, birch, 1)
    expect remedied.text_at("served_notices.0.status") == "remedied"
    expect remedied.json_at("owed.total") == "742930.00"
    expect correct_price(kim, birch).text_at("served_notices.0.status") == "withdrawn"

    expired = add_fund(kim, cedar, 1)
    expect expired.text_at("served_notices.0.remedy_by") == "2027-01-06"
    expect expired.text_at("extension_offer.side") == "vendor"
    expect expired.text_at("representatives.0.name") == "amy"
    expect correct_price(kim, cedar).text_at("served_notices.0.remedy_by") == "2027-04-05"
  })
}
