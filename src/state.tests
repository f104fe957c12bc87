// These tests break each rule in `State.rules` on purpose. The routes never do, so nothing else
// would notice if a rule were weakened or removed.
import server/members
import ./history { ids_of }
import ./sale { AgreedBy, Extension, Fate, Ground, Offer, Outcome }
import ./samples { date_of, deposit, fund, signed }

// In the sale "ash", Bea acts for the buyer and Vic for the vendor.
fn one_sale() -> State {
  var state = State {}
  state.sales.insert("ash", signed(due: 10))
  state.representatives.insert(("ash", "bea"), Representative { name: "bea", side: :buyer })
  state.representatives.insert(("ash", "vic"), Representative { name: "vic", side: :vendor })
  state
}

fn birch() -> Sale { signed(due: 10, address: "2 Birch St") }

// Returns the people whom the rules would let make this change.
fn who_may(before: State, change: fn(edit State)) -> Text {
  var after = copy before
  change(edit after)
  allowed = ["agent", "bea", "vic", "stranger"].filter(user => {
    role = if user == "agent" { agent_role } else { 0 }
    var tx = saved_state.fake_tx(user, Moment.epoch(), role)
    saved_state.run_rules(before, after, edit tx)
    tx.broken_rule is none
  })

  allowed.join(" ")
}

fn who_may_edit(before: State, change: fn(edit Sale)) -> Text {
  who_may(before, state => { expect state.sales.update("ash", change) })
}

test "each person changes only their own part of a sale" {
  state = one_sale()
  expect who_may(state, after => after.sales.insert("birch", birch())) == "agent"
  expect who_may(state, after => after.sales.remove("ash")) == ""
  expect who_may(state, after => after.representatives.remove(("ash", "bea"))) == "agent"
  expect who_may_edit(state, sale => { sale.contract.grace_days = 9 }) == "agent"
  expect who_may_edit(state, sale => sale.deposits.push(deposit(1, 0))) == "agent"
  expect who_may_edit(state, sale => sale.funds.push(fund(1, 0))) == "bea"
  expect who_may_edit(state, sale => sale.set_net_proceeds(1) catch _ { panic("it's allowed") })
    == "vic"
}

test "no change takes away an agent's role and leaves them an appointment" {
  (role, is_appointed) = (each(0, agent_role), each(false, true))
  var state = one_sale(), tx = saved_state.fake_tx("pat", Moment.epoch(), access.principal_role)
  amy = members.add_account(edit tx, "amy", members.no_password(), database).id
  if is_appointed {
    state.representatives.insert(("ash", amy), Representative { name: "amy", side: :vendor })
  }

  members.set_role(edit tx, amy, role, members.allowed_by_app(), database)
  saved_state.run_rules(state, state, edit tx)
  expect (tx.broken_rule is not none) == (role == 0 and is_appointed)
}

test "no change makes two sales of one contract, unless one is terminated" {
  outcomes: List<(Outcome, Text)> = [
    (:open, ""),
    (:settled(date_of(10)), ""),
    (:terminated(date_of(10)), "agent"),
  ]
  for (outcome, allowed) in outcomes {
    var state = one_sale()
    state.sales.insert("birch", Sale { ..birch(), outcome })
    expect who_may(state, after => after.sales.insert("twin", birch())) == allowed
    expect who_may_edit(state, sale => { sale.contract.address = "2 birch st" }) == allowed
  }

  expect who_may(one_sale(), after => {
    for id in ["birch", "twin"] { after.sales.insert(id, birch()) }
  }) == ""
}

// "birch" is paid for by "ash", whose own funds are these.
fn linked_sales(funds: Payment) -> State {
  var state = one_sale(), ash = Sale { ..signed(due: 10), funds: [fund(funds, 0)] }
  ash.set_net_proceeds(800_000) catch _ { panic("that's the price") }
  ash.promise("birch", 800_000) catch _ { panic("it's all free") }
  state.sales.put("ash", ash)
  state.sales.put("birch", birch())
  state
}

fn mark_settled(edit state: State, ids: [Text]) {
  for id in ids {
    expect state.sales.update(id, sale => { sale.outcome = :settled(date_of(10)) })
  }
}

test "a sale settles only when it's paid for" {
  expect who_may(linked_sales(800_000), after => mark_settled(edit after, ["ash", "birch"]))
    == "agent"
  expect who_may(linked_sales(800_000), after => mark_settled(edit after, ["birch"])) == ""
  expect who_may(linked_sales(799_999.99), after => mark_settled(edit after, ["ash"])) == ""
}

test "a settled sale stays as it was, and the proceeds that paid for it stay spent" {
  var state = linked_sales(800_000)
  mark_settled(edit state, ["ash"])
  expect who_may_edit(state, sale => { sale.outcome = :open }) == ""
  expect who_may_edit(state, sale => sale.funds.clear()) == ""
  expect who_may_edit(state, sale => { sale.proceeds = signed(due: 10).proceeds }) == "vic"

  mark_settled(edit state, ["birch"])
  expect who_may_edit(state, sale => { sale.proceeds = signed(due: 10).proceeds }) == ""
}

test "only the vendor's side gives a credit, and it never changes once the sale has ended" {
  var credited = birch()
  credited.give_credit(2_000)
  expect who_may(one_sale(), after => after.sales.put("birch", credited)) == ""
  outcomes: List<(Outcome, Text)> = [
    (:open, "vic"),
    (:settled(date_of(10)), ""),
    (:terminated(date_of(10)), ""),
  ]
  for (outcome, allowed) in outcomes {
    var state = one_sale()
    expect state.sales.update("ash", sale => { sale.outcome = outcome })
    expect who_may_edit(state, sale => { sale.proceeds = credited.proceeds }) == allowed
  }
}

test "a chain has at most 50 open sales" {
  var state = State {}
  for number in 0..=50 {
    var sale = signed(due: 10)
    sale.set_net_proceeds(1)
    state.sales.insert("{number}", sale)
  }

  for number in 1..50 { state.promise("{number}", "{number - 1}", 1) }
  expect state.chain("0").size == 50 and state.chain("49") == state.chain("0")
  expect state.promise("50", "49", 1) fails error.Error { status: 409, .. }
}

test "an agency has at most 2,000 open sales" {
  var state = State {}
  for number in 0..2_000 {
    state.enter("{number}", signed(due: 10, address: "{number} Ash St").contract)
  }

  contract = birch().contract
  expect state.enter("one more", contract) fails error.Error { status: 409, .. }
  mark_settled(edit state, ["0"])
  state.enter("one more", contract)
}

fn agreed_by(names: AgreedBy?) -> Extension {
  Extension { settlement_date: date_of(20), agreed_on: date_of(1), agreed_by: names }
}

test "only the other side accepts an offer, and that changes no other sale" {
  var state = linked_sales(1)
  offer = Offer { side: :buyer, by: "bea", settlement_date: date_of(20) }
  extension = agreed_by(AgreedBy { buyer: "bea", vendor: "vic" })
  expect who_may_edit(state, sale => sale.extensions.push(extension)) == ""
  expect who_may_edit(state, sale => { sale.offer = offer }) == "bea"

  expect state.sales.update("ash", sale => { sale.offer = offer })
  expect who_may_edit(state, sale => { sale.offer = none }) == "agent bea vic"
  expect who_may_edit(state, sale => sale.extensions.push(extension)) == "vic"

  state.representatives.insert(("birch", "bea"), Representative { name: "bea", side: :buyer })
  state.representatives.insert(("birch", "vic"), Representative { name: "vic", side: :vendor })
  expect state.sales.update("birch", sale => { sale.offer = offer })
  expect who_may(state, after => {
    for id in ["ash", "birch"] {
      expect after.sales.update(id, sale => sale.extensions.push(extension))
    }
  }) == ""
}

test "an extension names the two people who agreed, and that record never changes" {
  var state = one_sale()
  state.representatives.insert(("ash", "bob"), Representative { name: "bob", side: :buyer })
  offer = Offer { side: :buyer, by: "bea", settlement_date: date_of(20) }
  expect who_may_edit(state, sale => { sale.offer = Offer { ..offer, by: "bob" } }) == ""

  expect state.sales.update("ash", sale => { sale.offer = offer })
  expect who_may_edit(state, sale => sale.extensions.push(agreed_by(none))) == ""
  for (buyer, vendor, allowed) in [
    ("bea", "vic", "vic"),
    ("vic", "bea", ""),
    ("bob", "vic", ""),
    ("bea", "bea", ""),
  ] {
    extension = agreed_by(AgreedBy { buyer, vendor })
    expect who_may_edit(state, sale => sale.extensions.push(extension)) == allowed
  }

  expect state.sales.update("ash", sale => {
    sale.extensions.push(agreed_by(AgreedBy { buyer: "bob", vendor: "vic" }))
  })

  expect who_may_edit(state, sale => {
    sale.extensions[0].agreed_by = AgreedBy { buyer: "bea", vendor: "vic" }
  }) == ""

  expect who_may_edit(state, sale => sale.extensions.clear()) == ""
}

// Ash was due on day 10, and its deposit on day 0. It has two days of grace, and 14 to remedy.
fn notice(ground: Ground, day: Int, remedy_days: Int = 14) -> ServedNotice {
  remedy_by = date_of(day + remedy_days)
  ServedNotice { id: "notice", ground, served_on: date_of(day), costs: 550, remedy_by }
}

fn with_notice(ground: Ground, fate: Fate = :standing) -> State {
  var state = one_sale()
  served = ServedNotice { ..notice(ground, 13), fate }
  expect state.sales.update("ash", sale => sale.notices.push(served))
  state
}

test "only the vendor's side serves a notice, and never early or with too little time" {
  for (served, allowed) in [
    (notice(:settlement, 13), "vic"),
    (notice(:settlement, 12), ""),
    (notice(:deposit, 3), "vic"),
    (notice(:deposit, 2), ""),
    (notice(:deposit, 3, remedy_days: 13), ""),
  ] {
    expect who_may_edit(one_sale(), sale => sale.notices.push(served)) == allowed
  }

  expect who_may_edit(with_notice(:settlement), sale => { sale.contract.grace_days = 3 }) == ""
}

test "a new settlement notice leaves no offer from the vendor's side" {
  (side, ground) = (each(Side.all), each(Ground.all))
  var state = one_sale()
  offer = Offer { side, by: "someone", settlement_date: date_of(20) }
  expect state.sales.update("ash", sale => { sale.offer = offer })
  expect who_may_edit(state, sale => sale.notices.push(notice(ground, 13)))
    == if side is :vendor and ground is :settlement { "" } else { "vic" }
}

test "a notice stays as it was served, ends only for a reason, and never stands again" {
  state = with_notice(:deposit)
  expect who_may_edit(state, sale => sale.notices.clear()) == ""
  expect who_may_edit(state, sale => { sale.notices[0].remedy_by = date_of(20) }) == ""
  expect who_may_edit(state, sale => { sale.notices[0].fate = :withdrawn }) == "vic"
  expect who_may_edit(with_notice(:settlement), sale => { sale.notices[0].fate = :withdrawn })
    == "vic"
  expect who_may_edit(state, sale => sale.deposits.push(deposit(70_000, 0))) == ""

  for fate in [Fate.remedied, Fate.withdrawn] {
    expect who_may_edit(with_notice(:deposit, fate), it => { it.notices[0].fate = :standing }) == ""
  }
}

test "a deposit withdraws a notice if it all came before that was served, and else remedies it" {
  (was, fate, day) = (each(Fate.standing, Fate.remedied), each(Fate.all), each(12, 13))
  expect who_may_edit(with_notice(:deposit, was), sale => {
    sale.deposits = [deposit(1, day), deposit(69_999, 0)]
    sale.notices[0].fate = fate
  }) == if (fate, day) is (:withdrawn, 12) | (:remedied, 13) { "agent" } else { "" }
}

test "a correction leaves a standing notice the contract's time, or what it had if that's more" {
  ground = each(Ground.all)
  for (fate, remedy_days, last_day, allowed) in [
    (Fate.standing, 20, 33, "agent"),
    (Fate.standing, 20, 27, ""),
    (Fate.standing, 20, 32, ""),
    (Fate.standing, 20, 34, ""),
    (Fate.standing, 5, 27, "agent"),
    (Fate.standing, 5, 18, ""),
    (Fate.standing, 14, 28, ""),
    (Fate.withdrawn, 20, 27, "agent"),
    (Fate.withdrawn, 20, 33, ""),
  ] {
    expect who_may_edit(with_notice(ground, fate), sale => {
      sale.contract.remedy_days = remedy_days
      sale.notices[0].remedy_by = date_of(last_day)
    }) == allowed
  }
}

test "a deposit is lost only after the last day of a notice that stands" {
  for (state, day, allowed) in [
    (with_notice(:deposit), 28, "agent"),
    (with_notice(:deposit), 27, ""),
    (with_notice(:deposit, :remedied), 28, ""),
    (with_notice(:deposit, :withdrawn), 28, ""),
    (one_sale(), 28, ""),
  ] {
    expect who_may_edit(state, sale => {
      sale.outcome = :terminated(date_of(day))
      sale.terminated_for = :default
    }) == allowed
  }
}

test "through any history, a chain has just the open sales that promises join" (seed: u32) {
  history.play(seed, agency => {
    for start in agency.model.open() {
      expect agency.state.chain("{start}").map(linked => linked.id)
        == ids_of(agency.model.chain(start))
    }
  })
}

test "through any history, what's unpromised is the net less the credit and the promises" (
  seed: u32,
) {
  history.play(seed, agency => {
    for at, sale in agency.model.sales {
      expect agency.state.sale("{at}").proceeds.unpromised().units == sale.unpromised()
    }
  })
}

test "through any history, an offer stands just as long as it should" (seed: u32) {
  history.play(seed, agency => {
    for at, sale in agency.model.sales {
      expect agency.state.sale("{at}").offer.map(it => (Text(it.side.name), it.settlement_date))
        == sale.offer.map(it => (it.side, date_of(it.day)))
    }
  })
}
