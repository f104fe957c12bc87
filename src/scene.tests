// Helpers for the tests that run the real server on a simulated network, disk and clock. Each scene
// begins on day 0, Monday 2027-03-01, at 8 pm in Sydney. The helpers take days by their numbers.
import json
import server/scenarios { Reply, TestClient, anonymous, as_user }
import ./main
import ./money { Aud }
import ./samples { date_of }

pub fn with_server(zone: Str = "", scene: fn()) {
  var settings: List<Text> = ["PRINCIPAL_NAME=pat", "PRINCIPAL_PASSWORD=pat password"]
  if not zone.is_empty() { settings.push("TIME_ZONE={zone}") }
  scenarios.run(main.main, settings: settings, scene)
}

pub fn sign_up(name: Str) -> TestClient {
  as_user(name).with_login(anonymous().post("/join", "name={name}&password={name}+password", :form))
}

pub fn log_in(name: Str) -> TestClient {
  as_user(name)
    .with_login(anonymous().post("/login", "name={name}&password={name}+password", :form))
}

// That day's date, as a request or a reply has it.
pub fn on_day(number: Int) -> Text { "{date_of(number)}" }

// A contract, with its dates as day numbers. A test names just the terms that it's about. The usual
// ones leave a balance of $730,000 after the deposit, so that each late day costs $200. A number of
// days that's none is left out of the request.
pub data Terms {
  address: Text = "1 Ash St",
  price: Aud = 800_000,
  deposit: Aud = 70_000,
  signed_on: Int = -40,
  deposit_due: Int = -40,
  due: Int = 9,
  late_interest_percent: Int = 10,
  grace_days: Int? = 2,
  remedy_days: Int? = none,
}

pub fn Terms.json(self) -> Text {
  var body = json.object()
    .put("address", @address)
    .put("vendor", "Vendor of {@address}")
    .put("buyer", "Buyer of {@address}")
    .put("price", @price)
    .put("deposit", @deposit)
    .put("contract_date", on_day(@signed_on))
    .put("deposit_due", on_day(@deposit_due))
    .put("settlement_date", on_day(@due))
    .put("late_interest_percent", @late_interest_percent)
  if @grace_days is some(days) { body = body.put("grace_days", days) }
  if @remedy_days is some(days) { body = body.put("remedy_days", days) }
  body.finish()
}

pub fn post_sale(client: TestClient, terms: Terms = Terms {}) -> Reply {
  client.post("/sales", terms.json())
}

// Returns the sale's id.
pub fn enter_sale(agent: TestClient, terms: Terms = Terms {}) -> Text {
  post_sale(agent, terms).text_at("id")
}

pub fn correct_sale(client: TestClient, id: Str, terms: Terms) -> Reply {
  client.put("/sales/{id}/contract", terms.json())
}

pub fn appoint(agent: TestClient, id: Str, name: Str, side: Str) {
  body = json.object().put("side", side).finish()
  expect agent.put("/sales/{id}/representatives/{name}", body).status() == 200
}

pub fn pay_deposit(agent: TestClient, id: Str, amount: Aud, on: Int = 0) -> Reply {
  body = json.object().put("amount", amount).put("received_on", on_day(on)).finish()
  agent.post("/sales/{id}/deposits", body)
}

pub fn fund_json(amount: Aud, on: Int) -> Text {
  json.object().put("source", "Loan").put("amount", amount).put("available_on", on_day(on)).finish()
}

pub fn add_fund(client: TestClient, id: Str, amount: Aud, on: Int = 0) -> Reply {
  client.post("/sales/{id}/funds", fund_json(amount, on))
}

pub fn set_net(client: TestClient, id: Str, net: Aud) -> Reply {
  client.put("/sales/{id}/proceeds", json.object().put("net", net).finish())
}

pub fn give_credit(client: TestClient, id: Str, amount: Aud) -> Reply {
  client.put("/sales/{id}/credit", json.object().put("amount", amount).finish())
}

pub fn promise(client: TestClient, from: Str, to: Str, amount: Aud) -> Reply {
  client.put("/sales/{from}/promises/{to}", json.object().put("amount", amount).finish())
}

pub fn settle(agent: TestClient, ids: [Text], on: Int? = none) -> Reply {
  var body = json.object().put("sales", ids)
  if on is some(day) { body = body.put("on", on_day(day)) }
  agent.post("/settlements", body.finish())
}

pub fn agree_to(client: TestClient, id: Str, due: Int) -> Reply {
  client.put("/sales/{id}/extension", json.object().put("settlement_date", on_day(due)).finish())
}

pub fn serve(client: TestClient, id: Str, ground: Str, on: Int, costs: Aud = 0) -> Reply {
  body = json.object().put("ground", ground).put("served_on", on_day(on)).put("costs", costs)
  client.post("/sales/{id}/notices", body.finish())
}

pub fn terminate(client: TestClient, id: Str, reason: Str = "rescinded") -> Reply {
  client.post("/sales/{id}/termination", json.object().put("reason", reason).finish())
}

// The people in a scene. `buyers` acts for every buyer, and `vendors` for every vendor.
pub data Office { agent: TestClient, buyers: TestClient, vendors: TestClient, linker: TestClient }

pub fn open_office() -> Office {
  Office {
    agent: log_in("pat"),
    buyers: sign_up("bea"),
    vendors: sign_up("vic"),
    linker: sign_up("lin"),
  }
}

// Enters a sale with a representative for each side, and returns its id.
pub fn Office.enter(self, terms: Terms) -> Text {
  id = enter_sale(@agent, terms)
  appoint(@agent, id, "bea", "buyer")
  appoint(@agent, id, "vic", "vendor")
  id
}

// Enters a sale on the usual terms, and records its money. An amount of 0 isn't recorded.
pub fn Office.sale(
  self,
  address: Str = "1 Ash St",
  due: Int = 9,
  funds: Aud = 0,
  deposit_paid: Aud = 70_000,
  net: Aud = 800_000,
) -> Text {
  id = @enter(Terms { address, due })
  if deposit_paid > 0 {
    expect pay_deposit(@agent, id, deposit_paid, on: -40).status() == 200
  }

  if net > 0 { expect set_net(@vendors, id, net).status() == 200 }
  if funds > 0 { expect add_fund(@buyers, id, funds).status() == 200 }
  id
}

// Has `linker` act for the vendor of `from` and the buyer of `to`, and promise the proceeds.
pub fn Office.link(self, from: Str, to: Str, amount: Aud) {
  for (id, side) in [(from, "vendor"), (to, "buyer")] {
    _ = @agent.delete("/sales/{id}/representatives/lin")
    appoint(@agent, id, "lin", side)
  }

  expect promise(@linker, from, to, amount).status() == 200
}

// The sale's outlook, as the body of a reply.
pub fn Office.outlook(self, id: Str) -> Reply {
  reply = @agent.get("/sales/{id}")
  Reply { ..reply, body: reply.json_at("outlook") }
}

// ## Scenes with a notice

// Ash is overdue, and all of its proceeds are promised to Birch.
pub fn Office.overdue_pair(
  self,
  ash_due: Int = -10,
  loan: Aud = 740_000,
  loan_day: Int = 12,
  birch_deposit: Aud = 70_000,
) -> (Text, Text) {
  ash = @sale(due: ash_due, net: 730_000)
  birch = @sale("2 Birch St", due: 30, deposit_paid: birch_deposit)
  expect add_fund(@buyers, ash, loan, on: loan_day).status() == 200
  @link(ash, birch, 730_000)
  (ash, birch)
}

// The notice that most of these tests have, which runs to day 12.
pub fn Office.serve_on(self, id: Str) -> Reply { serve(@vendors, id, "settlement", -2, costs: 550) }

pub fn Office.notice_path(self, id: Str, at: Int = 0) -> Text {
  "/sales/{id}/notices/{@agent.get("/sales/{id}").text_at("served_notices.{at}.id")}"
}

// The status of each notice that has been served.
pub fn statuses(sale: Reply) -> List<Text> {
  List.filled_by(
    sale.int_at("served_notices.size"),
    at => sale.text_at("served_notices.{at}.status"),
  )
}
