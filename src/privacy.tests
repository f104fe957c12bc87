// Each scene is played in two worlds that differ only in some secrets. An outsider then tries
// every route, and has to be sent the same bytes in both.
import server/scenarios { Reply, TestClient, day, wait }
import server/two_worlds
import ./history
import ./sale { Fund }
import ./outlook { Survey }
import ./samples { date_of }
import ./scene {
  Terms, add_fund, agree_to, appoint, correct_sale, enter_sale, give_credit, log_in, pay_deposit,
  promise, serve, set_net, settle, sign_up, terminate, with_server,
}

with scenarios

// Someone has sold Ash and bought Birch and Cedar, and `mover` acts for them in all three. Each of
// the others acts for one side of one sale. Ash pays $500,000 toward Birch and $100,000 toward
// Cedar.
data Street {
  ash: Text,
  birch: Text,
  cedar: Text,
  agent: TestClient,
  mover: TestClient,
  ash_buyer: TestClient,
  ash_vendor: TestClient,
  birch_buyer: TestClient,
  birch_vendor: TestClient,
}

// Every sale has enough, but Ash's loan is late and its buyer's side has offered an extension. So
// each view names a linked sale. It ends on day 4, when a deposit notice may be served.
fn set_up_street() -> Street {
  agent = log_in("pat")
  (ash, birch, cedar) = (
    enter_sale(agent, Terms { address: "1 Ash St", deposit_due: 1 }),
    enter_sale(agent, Terms { address: "2 Birch St", deposit_due: 1 }),
    enter_sale(agent, Terms { address: "3 Cedar St", deposit_due: 1 }),
  )
  street = Street {
    ash,
    birch,
    cedar,
    agent,
    mover: appointed(agent, "mover", [(ash, "vendor"), (birch, "buyer"), (cedar, "buyer")]),
    ash_buyer: appointed(agent, "ash_buyer", [(ash, "buyer")]),
    ash_vendor: appointed(agent, "ash_vendor", [(ash, "vendor")]),
    birch_buyer: appointed(agent, "birch_buyer", [(birch, "buyer")]),
    birch_vendor: appointed(agent, "birch_vendor", [(birch, "vendor")]),
  }

  for reply in [
    add_fund(street.ash_buyer, ash, 810_000, on: 11),
    add_fund(street.birch_buyer, birch, 310_000),
    add_fund(street.mover, cedar, 710_000),
    set_net(street.ash_vendor, ash, 700_000),
    promise(street.mover, ash, birch, 500_000),
    promise(street.mover, ash, cedar, 100_000),
    agree_to(street.ash_buyer, ash, due: 14),
  ] {
    expect reply.status() == 200
  }

  wait(day * 4)
  for (id, vendor) in [(ash, street.ash_vendor), (birch, street.birch_vendor)] {
    notice = serve(vendor, id, "deposit", 4).text_at("served_notices.0.id")
    expect vendor.delete("/sales/{id}/notices/{notice}").status() == 200
  }

  expect agent.get("/board").int_at("delayed.size") == 3
  street
}

fn appointed(agent: TestClient, name: Str, parts: [(Text, Text)]) -> TestClient {
  client = sign_up(name)
  for (id, side) in parts { appoint(agent, id, name, side) }
  client
}

// Changes the parties, the price, the rate and the deposit paid, and appoints someone else, who
// gives a credit and serves a notice that the sale won't miss.
fn Street.change_details(self, id: Str) -> List<Reply> {
  terms = Terms {
    address: "9 Hidden Lane",
    price: 799_000,
    deposit_due: 1,
    late_interest_percent: 9,
  }

  [
    correct_sale(@agent, id, terms),
    pay_deposit(@agent, id, 4_321),
    @agent.put("/sales/{id}/representatives/pat", `{"side":"vendor"}`),
    give_credit(@agent, id, 654),
    serve(@agent, id, "deposit", 4, costs: 987),
  ]
}

// The first notice is served in both worlds, and a later one is a secret.
fn Street.try_notices(self, outsider: TestClient) {
  for id in [@ash, @birch] {
    is_theirs = outsider.get("/sales/{id}").status() == 200
    notice = @agent.get("/sales/{id}").text_at("served_notices.0.id")
    expect (outsider.delete("/sales/{id}/notices/{notice}").status() != 404) == is_theirs
    expect (serve(outsider, id, "deposit", 4, costs: 1).status() != 404) == is_theirs
  }
}

// This credit is more than Ash leaves unpromised, and more than a secret net of Birch's.
fn Street.try_credits(self, outsider: TestClient) {
  for id in [@ash, @birch] {
    is_theirs = outsider.get("/sales/{id}").status() == 200
    expect (give_credit(outsider, id, 700_000).status() != 404) == is_theirs
  }
}

// Once Ash has ended, `two_worlds` finds no offer or payment that it can remove.
fn Street.try_removals(self, outsider: TestClient) {
  for id in [@ash, @birch] {
    is_theirs = outsider.get("/sales/{id}").status() == 200
    expect outsider.delete("/sales/{id}/extension").status()
      == if is_theirs and id == @ash { 409 } else { 404 }

    // The last payment is made in both worlds, and an earlier one is a secret.
    sale = @agent.get("/sales/{id}")
    payment = sale.text_at("deposit.payments.{sale.int_at("deposit.payments.size") - 1}.id")
    expect outsider.delete("/sales/{id}/deposits/{payment}").status()
      == if is_theirs { 403 } else { 404 }
  }
}

// What becomes of Ash in both worlds, once the secrets have been made.
type Fate = stays_open | settles | is_terminated

fn expect_hidden(
  outsider: fn(Street) -> TestClient,
  make_secrets: fn(Street) -> List<Reply>,
  ash: Fate = :stays_open,
) {
  two_worlds.run(with_server, worlds => {
    street = set_up_street()
    _ = worlds.secretly(owner: street.agent, outsiders: [outsider(street)], () => {
      replies = make_secrets(street)
      for reply in replies { expect reply.status() == 200 }
      replies[0]
    })

    // The outsider sees a new id, in case an id counts the hidden ones before it.
    for id in [street.ash, street.birch] { expect pay_deposit(street.agent, id, 1).status() == 200 }

    match ash {
      :stays_open => {}
      :settles => {
        wait(day * 7)
        expect settle(street.agent, [street.ash]).status() == 200
      }
      :is_terminated => { expect terminate(street.agent, street.ash).status() == 200 }
    }

    if ash is not :stays_open { street.try_removals(outsider(street)) }
    street.try_notices(outsider(street))
    street.try_credits(outsider(street))

    // `two_worlds` can't make up a body for these routes. The right password would end the
    // outsider's token before it had tried the rest.
    expect settle(outsider(street), [street.ash, street.birch]).status() == 403
    passwords = `{"old_password":"a wrong password","new_password":"a new password"}`
    expect outsider(street).post("/password", passwords).status() == 403
  })
}

test "a vendor's side can't tell the buyer's spare funds, or the details of a sale it pays for" {
  set_time_limit(10m)
  expect_hidden(
    it => it.ash_vendor,
    it => [
      add_fund(it.ash_buyer, it.ash, 12_345, on: 11),
      add_fund(it.birch_buyer, it.birch, 23_456),
      set_net(it.birch_vendor, it.birch, 345_678),
    ] + it.change_details(it.birch),
  )
}

test "a buyer's side can't tell the vendor's net proceeds, or how much of them is promised" {
  set_time_limit(10m)
  expect_hidden(
    it => it.ash_buyer,
    it => [set_net(it.ash_vendor, it.ash, 765_432), promise(it.mover, it.ash, it.birch, 543_210)]
      + it.change_details(it.birch),
  )
}

test "a buyer's side can't tell the details of the sale that pays for it, or what else that pays for" {
  set_time_limit(10m)
  expect_hidden(
    it => it.birch_buyer,
    it => [
      add_fund(it.ash_buyer, it.ash, 12_345),
      set_net(it.ash_vendor, it.ash, 765_432),
      it.ash_vendor.delete("/sales/{it.ash}/promises/{it.cedar}"),
      it.ash_vendor.delete("/sales/{it.ash}/extension"),
    ] + it.change_details(it.ash),
  )
}

test "a vendor's side can't tell how much is promised to the buyer, or the details of that sale" {
  set_time_limit(10m)
  expect_hidden(
    it => it.birch_vendor,
    it => [
      add_fund(it.birch_buyer, it.birch, 23_456, on: 11),
      promise(it.mover, it.ash, it.birch, 543_210),
    ] + it.change_details(it.ash),
  )
}

test "once a sale has settled, its vendor's side can't tell how it was paid, or what became of another" {
  set_time_limit(10m)
  expect_hidden(
    it => it.ash_vendor,
    it => [add_fund(it.ash_buyer, it.ash, 12_345), terminate(it.agent, it.cedar)]
      + it.change_details(it.birch),
    ash: :settles,
  )
}

test "a buyer's side can't tell the details of a sale that was terminated before it could pay" {
  set_time_limit(10m)
  expect_hidden(
    it => it.birch_buyer,
    it => [add_fund(it.ash_buyer, it.ash, 12_345), set_net(it.ash_vendor, it.ash, 765_432)]
      + it.change_details(it.ash),
    ash: :is_terminated,
  )
}

// The same sale with other names and net proceeds, and one fund for all that comes on each day.
fn disguised(take sale: Sale, today: Date) -> Sale {
  var twin = sale
  twin.contract.address = "9 Hidden Lane"
  twin.contract.vendor = "Someone"
  twin.contract.buyer = "Someone else"
  least_net = twin.proceeds.promises.values().sum() + twin.proceeds.credit
  twin.set_net_proceeds(least_net) catch _ { panic("they fit") }
  by_day = twin.funds.group_by(it => max(it.available_on, today))
  twin.funds = by_day.map((available_on, funds) => Fund {
    id: "other",
    source: "Gift",
    amount: funds.sum(it => it.amount),
    available_on,
  })

  twin
}

test "through any history, a forecast tells nothing of net proceeds, or of how funds are made up" (
  seed: u32,
) {
  history.play(seed, agency => {
    (state, today) = (agency.state, agency.today())
    var other = State {}
    for (id, sale) in state.sales.all().to_list() { other.sales.put(id, disguised(sale, today)) }
    for id in state.open_sales() {
      (survey, twin) = (Survey(state.chain(id), today), Survey(other.chain(id), today))
      (at, offered) = (survey.position(id), date_of(agency.model.today + 6))
      expect survey.outlook(at) == twin.outlook(at)
      expect survey.would_endanger(at, offered) == twin.would_endanger(at, offered)
    }
  })
}
