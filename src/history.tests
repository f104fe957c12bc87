// Generates an agency's history, and makes each change both to the stored sales and to the model.
// The two have to agree on which changes are refused.
import error
import random { Rng }
import time { Date }
import ./contract { Contract }
import ./model { Dated, Entry, Model, Offered, Served, sets_of }
import ./money { Aud }
import ./sale { Ground, Offer, Sale, Side }
import ./samples { date_of, deposit, fund, signed }
import ./state { State }

pub data Agency { state: State, model: Model, rng: Rng }

pub fn Agency.today(self) -> Date { date_of(@model.today) }

pub fn ids_of(sales: [Int]) -> List<Text> { sales.map(at => "{at}") }

// Enters one to six sales with their deposits, credits, promises and funds. Then it calls `check`
// before each of 20 events, such as a settlement or a day that passes.
pub fn play(seed: u32, check: fn(Agency)) {
  var agency = Agency {
    state: State {},
    model: Model { today: 1, sales: [] },
    rng: random.new(seed),
  }

  size = agency.rng.between(1, 6)
  for _ in 0..size { agency.enter(size) }
  for at in 0..size {
    agency.pay_deposit(at)
    agency.set_net(at)
    if agency.rng.chance(0.3) { agency.give_credit(at) }
  }

  for _ in 0..size * 2 {
    agency.promise(agency.rng.below(size), agency.rng.below(size))
  }

  for at in 0..size {
    agency.find_funds(at)
    if agency.rng.chance(0.3) { agency.add_late_fund(at) }
  }

  for _ in 0..20 {
    check(agency)
    (at, other) = (agency.rng.below(size), agency.rng.below(size))
    match agency.rng.below(27) {
      0 => agency.pay_deposit(at)
      1 => agency.set_net(at)
      2 => agency.promise(at, other)
      3 => agency.withdraw(at)
      4 => agency.terminate(at)
      5 | 6 => agency.extend(at)
      7 | 8 => agency.find_funds(at)
      9..=11 => agency.settle()
      12 => agency.add_late_fund(at)
      13..=16 => agency.serve(at)
      17 => agency.withdraw_notice(at)
      18 => agency.correct(at)
      19 => agency.remove_payment(at)
      20 | 21 => agency.give_credit(at)
      else => agency.model.today += agency.rng.between(1, 2)
    }
  }
}

fn Agency.pick(edit self, choices: [Int]) -> Int { choices[@rng.below(choices.size)] }

// Returns whether the change was made. One that fails is abandoned, as it is in a route.
fn Agency.change(edit self, is_allowed: Bool, change: fn(edit State) fails error.Error) -> Bool {
  var after = copy @state
  change(edit after) catch _ {
    expect not is_allowed
    return false
  }

  expect is_allowed
  @state = after
  true
}

fn Agency.change_sale(
  edit self,
  at: Int,
  is_allowed: Bool,
  change: fn(edit Sale) fails error.Error,
) -> Bool {
  @change(is_allowed, state => { _ = state.sales.update("{at}", change) })
}

fn Agency.enter(edit self, size: Int) {
  price = @rng.between(30_000_000, 90_000_000)
  entry = Entry {
    street_number: @model.sales.size,
    price,
    deposit: @pick([0, price / 20, price / 10]),
    rate: @pick([0, 8_125, 10_000, 100_000]),
    due: @rng.between(0, 5),
    grace_days: @pick([0, 0, 1, 2]),
    remedy_days: @pick([1, 1, 2, 4, 14]),
    promises: List.filled(size, 0),
  }

  id = "{@model.sales.size}"
  contract = Contract {
    ..signed(entry.due, address: "{id} Ash St").contract,
    price: Aud.units(price),
    deposit: Aud.units(entry.deposit),
    late_interest_percent: money.Percent.units(entry.rate),
    grace_days: entry.grace_days,
    remedy_days: entry.remedy_days,
  }

  if @change(true, state => state.enter(id, contract)) { @model.sales.push(entry) }
}

fn Agency.pay_deposit(edit self, at: Int) {
  owing = @model.sales[at].deposit_owing()
  cents = max(1, @pick([owing, owing, owing / 3, owing + 1]))
  (day, today) = (@model.today + @pick([-2, -1, 0, 0, 1]), @today())
  is_allowed = @model.is_open(at) and cents <= owing and day <= @model.today
  if @change_sale(at, is_allowed, sale => sale.add_deposit(deposit(Aud.units(cents), day), today)) {
    @model.sales[at].payments.push(Dated { cents, day })
    @model.sales[at].end_deposit_notices()
  }
}

// Every payment has the same id, so it's the first that goes.
fn Agency.remove_payment(edit self, at: Int) {
  is_allowed = @model.is_open(at) and not @model.sales[at].payments.is_empty()
  if @change_sale(at, is_allowed, sale => sale.remove_deposit("deposit")) {
    _ = @model.sales[at].payments.remove(0)
  }
}

fn Agency.correct(edit self, at: Int) {
  var entry = copy @model.sales[at]
  if @rng.chance(0.2) { entry.street_number = @rng.between(0, @model.sales.size) }
  if @rng.chance(0.5) { entry.grace_days = @rng.between(0, 3) }
  entry.remedy_days = @rng.between(1, 4)
  entry.deposit = @pick([entry.deposit - entry.deposit_owing(), entry.price / 10])
  entry.end_deposit_notices()
  contract = Contract {
    ..@state.sale("{at}").contract,
    address: "{entry.street_number}  ASH st",
    deposit: Aud.units(entry.deposit),
    grace_days: entry.grace_days,
    remedy_days: entry.remedy_days,
  }

  is_allowed = @model.is_open(at)
    and (entry.street_number == @model.sales[at].street_number
      or not @model.is_entered(entry.street_number))
    and entry.credit <= entry.price - entry.deposit
    and entry.notices.all(it => it.is_withdrawn or not entry.is_early(it.ground, it.day))
  if @change(is_allowed, state => state.correct("{at}", contract)) {
    for edit notice in entry.notices {
      if notice.stands() {
        notice.remedy_by = max(notice.remedy_by, notice.day + entry.remedy_days)
      }
    }

    @model.sales[at] = entry
  }
}

// A notice's id is its position. Some notices follow an offer that got no answer.
fn Agency.serve(edit self, at: Int) {
  if @rng.chance(0.3) {
    @agree(at, Side.all[@rng.below(2)], @model.target(at) + @rng.between(1, 3))
  }

  (entry, today) = (copy @model.sales[at], @today())
  ground: Ground = if @rng.chance(0.4) { :deposit } else { :settlement }
  (day, cents) = (@model.today + @pick([-3, -2, -1, 0, 0, 0, 1]), @pick([0, 1, 55_000]))
  is_allowed = @model.is_open(at)
    and day <= @model.today
    and not entry.is_early(ground.name, day)
    and (ground is :settlement or entry.deposit_owing() > 0)
    and not entry.notices.any(it => it.ground == ground.name and it.stands())
  id = "{entry.notices.size}"
  if @change_sale(
    at,
    is_allowed,
    it => it.serve(id, ground, date_of(day), Aud.units(cents), today),
  ) {
    remedy_by = day + entry.remedy_days
    @model.sales[at].notices.push(Served { ground: ground.name, day, cents, remedy_by })
    if ground is :settlement and entry.offer?.side == "vendor" { @model.sales[at].offer = none }
    if @rng.chance(if ground is :deposit { 0.6 } else { 0.25 }) { @pay_deposit(at) }
    if @rng.chance(0.4) { @correct(at) }
  }
}

fn Agency.withdraw_notice(edit self, at: Int) {
  which = @pick([0, 0, 1])
  is_allowed = @model.is_open(at) and which < @model.sales[at].notices.size
  if @change_sale(at, is_allowed, sale => sale.withdraw_notice("{which}")) {
    @model.sales[at].notices[which].is_withdrawn = true
  }
}

fn Agency.set_net(edit self, at: Int) {
  var entry = copy @model.sales[at]
  (price, taken) = (entry.price, entry.promises.sum() + entry.credit)
  net = @pick([price, price, price / 2, price / 2, price / 3, price + 1, max(0, taken - 1)])
  entry.net = net
  is_allowed = net <= price and entry.can_keep_promises()
  if @change_sale(at, is_allowed, sale => sale.set_net_proceeds(Aud.units(net))) {
    @model.sales[at] = entry
  }
}

// Some credits are small. The others aim at what the buyer lacks, at what isn't promised or at the
// price less the deposit, and may miss by a cent.
fn Agency.give_credit(edit self, at: Int) {
  var entry = copy @model.sales[at]
  lacking = entry.credit + @model.lacks(at, @model.target(at), @model.open())
  (free, most) = (entry.net - entry.promises.sum(), entry.price - entry.deposit)
  cents = max(0, @pick([0, 200_000, 200_000, lacking, lacking, free, most]) + @pick([-1, 0, 0, 1]))
  entry.credit = cents
  is_allowed = @model.is_open(at) and cents <= most and entry.can_keep_promises()
  if @change_sale(at, is_allowed, sale => sale.give_credit(Aud.units(cents))) {
    @model.sales[at] = entry
  }
}

fn Agency.promise(edit self, from: Int, to: Int) {
  if from == to { return }  // Nobody acts for both sides of a sale, so nobody can ask for this.
  source = @model.sales[from]
  free = source.unpromised() + source.promises[to]
  cents = max(1, @pick([free, free / 2, free / 3, free / 5, free + 1]))
  is_allowed = cents <= free and @model.is_open(to) and source.ending is not :terminated(_)
  if @change(is_allowed, state => state.promise("{from}", "{to}", Aud.units(cents))) {
    @model.sales[from].promises[to] = cents
  }
}

fn Agency.withdraw(edit self, from: Int) {
  to = @rng.choice(@model.all().filter(other => @model.pays(from, other))) else 0
  is_allowed = @model.pays(from, to) and not @model.is_spent(from, to)
  if @change(is_allowed, state => state.withdraw_promise("{from}", "{to}")) {
    @model.sales[from].promises[to] = 0
  }
}

// Random amounts would seldom be close to enough. So this aims at what the sale lacks on some day,
// with or without the open sales' proceeds, and misses by a cent, by nothing or by a little.
fn Agency.find_funds(edit self, at: Int) {
  target = max(@model.today, @model.sales[at].due) + @pick([0, 0, 1, 3])
  together = if @rng.chance(0.8) { @model.open() } else { [] }
  cents = @model.lacks(at, target, together) + @pick([-1, 0, 0, 50_000, 2_000_000, 2_000_000])
  @add_fund(at, Dated { cents: cents / 2, day: 0 })
  @add_fund(at, Dated { cents: cents - cents / 2, day: target - @pick([0, 1, 9]) })
}

// A small fund, which is worth about as much as the interest for the days until it comes.
pub fn Agency.add_late_fund(edit self, at: Int) {
  from = @model.target(at) + @pick([0, 0, 1, 3])
  day = from + @rng.between(1, 4)
  interest = @model.sales[at].interest(day) - @model.sales[at].interest(from)
  @add_fund(at, Dated {
    cents: @pick([1, interest - 1, interest, interest + 1, interest * 2]),
    day,
  })
}

fn Agency.add_fund(edit self, at: Int, added: Dated) {
  if added.cents <= 0 { return }
  is_allowed = @model.is_open(at) and @model.sales[at].funds.size < 20
  if @change_sale(at, is_allowed, sale => sale.add_fund(fund(Aud.units(added.cents), added.day))) {
    @model.sales[at].funds.push(added)
  }
}

// Both sides name a new date, or else that of an offer which has been left standing.
fn Agency.extend(edit self, at: Int) {
  due = @model.sales[at].offer?.day else (@model.sales[at].due + @rng.between(0, 5))
  for side in Side.all { @agree(at, side, due) }
}

fn Agency.agree(edit self, at: Int, side: Side, due: Int) {
  (offer, today) = (Offer { side, by: side.name, settlement_date: date_of(due) }, @today())
  is_allowed = @model.is_open(at) and due > @model.sales[at].due and due >= @model.today
  if not @change_sale(at, is_allowed, sale => sale.agree_to(offer, today, it => it.by)) { return }

  edit entry = @model.sales[at]
  if entry.offer?.day != due or entry.offer?.side == side.name {
    entry.offer = Offered { side: side.name, day: due }
    return
  }

  entry.offer = none
  entry.due = due
  entry.is_extended = true
  for edit notice in entry.notices {
    if notice.ground == "settlement" { notice.is_withdrawn = true }
  }
}

// Tries a termination for default, and rescinds the sale if that's refused.
fn Agency.terminate(edit self, at: Int) {
  today = @today()
  has_expired = @model.sales[at].notices.any(it => it.status(@model.today) == "expired")
  for_default =
    @change_sale(at, @model.is_open(at) and has_expired, it => it.terminate(:default, today))
  if for_default or @change_sale(at, @model.is_open(at), it => it.terminate(:rescinded, today)) {
    @model.sales[at].ending = :terminated(@model.today)
    @model.sales[at].offer = none
  }
}

// Tries sets of sales until one settles, so most of the tries are refused.
fn Agency.settle(edit self) {
  (day, today) = (@model.today + @pick([-2, -1, 0, 0, 0, 1]), @today())
  var sets = sets_of(@model.all())
  @rng.shuffle(edit sets)
  for set in sets {
    is_allowed = day <= @model.today and @model.can_settle(set, day)
    if @change(is_allowed, state => state.settle(ids_of(set), date_of(day), today)) {
      return @model.settle(set, day)
    }
  }
}
