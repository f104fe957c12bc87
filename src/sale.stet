// One sale, from its auction to its settlement. Nothing here looks at another sale.
part notices

import error
import json { Json }
import time { Date }
import ./contract { Contract, Day, Identity, Label }
import ./money { Amount, Aud, Payment }
import ./proceeds { Proceeds }

const max_deposits = 20
const max_funds = 20
const max_extensions = 100

pub type Side = buyer | vendor
pub Side is Json

// A payment toward the contract's deposit.
pub data Deposit { id: Text, amount: Payment, received_on: Day }

// Some of the buyer's own money, such as savings or a loan.
pub data Fund { id: Text, source: Label, amount: Payment, available_on: Day }

// One side's agreement to a later settlement date. `by` is the id of its representative.
pub data Offer { side: Side, by: Text, settlement_date: Day }

// The names of the two people who agreed to an extension.
pub data AgreedBy { buyer: Text, vendor: Text }

// `agreed_by` is none for an extension from before names were kept.
pub data Extension { settlement_date: Day, agreed_on: Date, agreed_by: AgreedBy? = none }

pub type Outcome = open | settled(Date) | terminated(Date)

pub table TerminationReason | deposit_to: Side {
  default                   | :vendor
  rescinded                 | :buyer
}

pub TerminationReason is Json

// `terminated_for` is none for a sale that was terminated before reasons were kept.
pub data Sale {
  contract: Contract,
  deposits: List<Deposit> = [],
  funds: List<Fund> = [],
  proceeds: Proceeds = Proceeds.none_yet(),
  extensions: List<Extension> = [],
  offer: Offer? = none,
  outcome: Outcome = :open,
  notices: List<ServedNotice> = [],
  terminated_for: TerminationReason? = none,
}
  where deposits.size <= max_deposits,
    funds.size <= max_funds,
    notices.size <= max_notices,
    deposits.sum(paid => paid.amount) <= contract.deposit,
    proceeds.net <= contract.price,
    proceeds.credit <= contract.price - contract.deposit

pub fn Sale.is_open(self) -> Bool { @outcome is :open }

pub fn Sale.check_open(self) {
  if not @is_open() { fail error.conflict("the sale has ended", code: "closed") }
}

// What no other sale may share. A terminated sale has none, so its contract can be entered again.
pub fn Sale.identity(self) -> Identity? {
  if @outcome is :terminated(_) { none } else { @contract.identity() }
}

// Mends a contract that was entered wrongly. If it fails, the change has to be abandoned.
// allow(slow-guard): it adds up at most 20 payments.
pub fn Sale.correct(edit self, take contract: Contract) {
  // No notice loses any time, and one that stands has at least what the contract gives.
  claim if succeeds {
    @notices.size == (old @notices).size and every at, notice in @notices {
      notice.remedy_by >= (old @notices)[at].remedy_by
        and (notice.fate is not :standing
          or time.days_between(notice.served_on, notice.remedy_by) >= (old contract).remedy_days)
    }
  }

  @check_open()
  if contract.deposit < @deposit_paid() {
    fail error.conflict("more than that deposit has been paid", code: "deposit_overpaid")
  }

  if contract.price < @proceeds.net {
    fail error.conflict("the net proceeds are more than that price", code: "over_price")
  }

  if contract.max_credit() < @proceeds.credit {
    fail error.conflict("the credit is more than that price less the deposit", code: "over_price")
  }

  if contract.settlement_date != @contract.settlement_date {
    if not @extensions.is_empty() {
      fail error.conflict("the settlement date has been extended since", code: "extended")
    }

    @offer = none
  }

  @contract = contract
  @end_notices_if_deposit_is_paid()
  @give_notices_full_time()
  if @has_early_notice() {
    fail error.conflict("a notice would have been served too early", code: "notice_served")
  }
}

// ## The deposit

pub fn Sale.deposit_paid(self) -> Aud { @deposits.sum(paid => paid.amount) }

pub fn Sale.deposit_owing(self) -> Aud { @contract.deposit - @deposit_paid() }

// What's left of the price, including any of the deposit that hasn't been paid.
pub fn Sale.balance(self) -> Aud { @contract.price - @deposit_paid() }

// allow(slow-guard): it adds up at most 20 payments.
pub fn Sale.add_deposit(edit self, take deposit: Deposit, today: Date) {
  @check_open()
  if deposit.received_on > today {
    fail error.conflict("a deposit is recorded once it has been received", code: "in_the_future")
  }

  if deposit.amount > @deposit_owing() {
    fail error.conflict("that's more than is owing on the deposit", code: "deposit_overpaid")
  }

  if @deposits.size >= max_deposits {
    fail error.conflict("a deposit has at most {max_deposits} payments", code: "too_many")
  }

  @deposits.push(deposit)
  @end_notices_if_deposit_is_paid()
}

// allow(slow-guard): it adds up at most 20 payments.
pub fn Sale.remove_deposit(edit self, deposit_id: Str) {
  @check_open()
  at = error.found(@deposits.find_where(deposit => deposit.id == deposit_id))
  _ = @deposits.remove(at)
}

// ## The buyer's funds

pub fn Sale.add_fund(edit self, take fund: Fund) {
  @check_open()
  if @funds.size >= max_funds {
    fail error.conflict("a sale has at most {max_funds} funds", code: "too_many")
  }

  @funds.push(fund)
}

pub fn Sale.revise_fund(edit self, take fund: Fund) {
  @check_open()
  @funds[@find_fund(fund.id)] = fund
}

pub fn Sale.remove_fund(edit self, fund_id: Str) {
  @check_open()
  _ = @funds.remove(@find_fund(fund_id))
}

fn Sale.find_fund(self, fund_id: Str) -> Size {
  error.found(@funds.find_where(fund => fund.id == fund_id))
}

// ## The vendor's proceeds
// These outlast the settlement, since a vendor may sell first and buy later.

pub fn Sale.set_net_proceeds(edit self, net: Amount) {
  if net > @contract.price {
    fail error.conflict("a sale can't leave more than its price", code: "over_price")
  }

  @proceeds.set_net(net)
}

pub fn Sale.promise(edit self, to: Str, amount: Payment) {
  if @outcome is :terminated(_) {
    fail error.conflict("a terminated sale has no proceeds", code: "closed")
  }

  @proceeds.promise(to, amount)
}

// ## The buyer's credit

// Replaces any earlier credit.
pub fn Sale.give_credit(edit self, amount: Amount) {
  // A credit that the contract allows is refused only if it would cut into what's been promised.
  spec promised = (old @proceeds.promises).values().sum()
  claim succeeds
    == ((old self).is_open()
      and amount + @contract.deposit <= @contract.price
      and (promised == 0 or promised + amount <= @proceeds.net))

  // Nothing else changes, and on any day the buyer has exactly that much less to bring.
  claim identical(self, Sale { ..old self, proceeds: @proceeds })
  claim @proceeds.net == old @proceeds.net and identical(@proceeds.promises, old @proceeds.promises)
  claim if succeeds {
    @proceeds.credit == amount and every day: Date {
      @cents_lacking(day) + amount.units
        == (old self).cents_lacking(day) + (old @proceeds.credit).units
    }
  }

  @check_open()
  if amount > @contract.max_credit() {
    fail error.conflict("that's more than the price less the deposit", code: "over_price")
  }

  @proceeds.set_credit(amount)
}

// ## Extensions

// The day by which the sale has to settle.
pub fn Sale.due(self) -> Day {
  // The claims on interest, notices and the forecast all go by this date.
  claim if @extensions.is_empty() { result == @contract.settlement_date }
  claim every at, extension in @extensions {
    if at == @extensions.size - 1 { result == extension.settlement_date }
  }

  @extensions.last()?.settlement_date else @contract.settlement_date
}

// Extends the contract if the other side has offered the same date. Otherwise this becomes the
// offer, in place of any other. `maker_of` gives the name of whoever made an offer.
pub fn Sale.agree_to(edit self, take offer: Offer, today: Date, maker_of: fn(Offer) -> Text) {
  // The date only moves later, to one that both sides have named. Nothing else changes, apart from
  // a settlement notice, which is withdrawn as the date moves.
  claim @due() >= (old self).due()
  claim if @due() != (old self).due() {
    old @offer is some(earlier)
      and earlier.side != (old offer).side
      and earlier.settlement_date == @due()
      and (old offer).settlement_date == @due()
  }

  claim identical(self, Sale {
    ..old self,
    extensions: @extensions,
    offer: @offer,
    notices: @notices,
  })

  claim @notices.size == (old @notices).size and every at, was in old @notices {
    if @due() != (old self).due() and was.ground is :settlement and was.fate is :standing {
      @notices[at] == ServedNotice { ..was, fate: :withdrawn }
    } else {
      @notices[at] == was
    }
  }

  // A later date can be offered while the sale is open, and once both sides name it, it's the date.
  spec named = (old offer).settlement_date
  claim succeeds
    == (@outcome is :open
      and named > (old self).due()
      and named >= today
      and (old @extensions).size < 100)
  claim if succeeds {
    if old @offer is some(it) and it.side != (old offer).side and it.settlement_date == named {
      @due() == named and @offer is none
    } else {
      @offer == old offer
    }
  }

  @check_open()
  date = offer.settlement_date
  if date <= @due() or date < today {
    fail error.conflict(
      "the new date must be later than the old one, and not in the past",
      code: "not_later",
    )
  }

  if @extensions.size >= max_extensions {
    fail error.conflict("a sale has at most {max_extensions} extensions", code: "too_many")
  }

  if @offer is some(other) and other.side != offer.side and other.settlement_date == date {
    agreed_by = match offer.side {
      :buyer => AgreedBy { buyer: maker_of(offer), vendor: maker_of(other) }
      :vendor => AgreedBy { buyer: maker_of(other), vendor: maker_of(offer) }
    }

    @extend(Extension { settlement_date: date, agreed_on: today, agreed_by })
    @offer = none
  } else {
    @offer = offer
  }
}

pub fn Sale.extend(edit self, take extension: Extension) {
  @extensions.push(extension)
  @withdraw_settlement_notice()
}

pub fn Sale.end_offer(edit self) {
  @check_open()
  _ = error.found(@offer.take())
}

// ## Interest

pub fn Sale.days_late(self, day: Date) -> Int { max(0, time.days_between(@due(), day)) }

// A rate is in thousandths of a percent a year, so cents times days times a rate is divided by this
// to give cents. Only claims use it, and `interest` works out its own.
const interest_divisor = 1_000 * 100 * 365

// The interest as NOTES.md gives it. Adding half of the divisor rounds half a cent up.
spec fn Sale.cents_of_interest(self, day: Date) -> Int {
  (@unpaid_cent_days(day) * @contract.late_interest_percent.units + interest_divisor / 2)
    / interest_divisor
}

spec fn Sale.unpaid_cent_days(self, day: Date) -> Int {
  (@contract.price - @deposits.sum(paid => paid.amount)).units * @days_overdue(day)
    + @deposits.sum(paid => @cent_days_before(paid, day))
}

// A payment was unpaid on each late day until it came.
spec fn Sale.cent_days_before(self, paid: Deposit, day: Date) -> Int {
  paid.amount.units * min(@days_overdue(day), @days_overdue(paid.received_on))
}

spec fn Sale.days_overdue(self, day: Date) -> Int { max(0, time.days_between(@due(), day)) }

// The part of the price that was unpaid on each late day up to `day`, added up over those days.
fn Sale.dollar_days(self, day: Date) -> Aud {
  claim 0 <= result <= @contract.price * @days_late(day)
  claim result.units == @unpaid_cent_days(day)

  days = @days_late(day)
  var total = @balance() * days
  for at, paid in @deposits {
    invariant 0 <= total <= (@balance() + @deposits[..at].sum(earlier => earlier.amount)) * days
    invariant total.units
      == @balance().units * days + @deposits[..at].sum(earlier => @cent_days_before(earlier, day))

    total += paid.amount * min(days, @days_late(paid.received_on))
  }

  total
}

// Simple interest up to `day`. A year has 365 days, and the total is rounded once, to the nearest
// cent.
pub fn Sale.interest(self, day: Date) -> Aud {
  // Nobody pays interest for being on time, or more than the rate on the whole price, to the
  // nearest cent.
  claim result >= 0
  claim if day <= @due() { result == 0 }
  claim result.units * interest_divisor
    <= @contract.price.units * max(0, time.days_between(@due(), day))
        * @contract.late_interest_percent.units
      + interest_divisor / 2

  claim result.units == @cents_of_interest(day)

  @dollar_days(day)
      .mul_div(@contract.late_interest_percent.units, money.whole.units * 365, :half_up)
    else panic("a day's interest is less than the amount that earns it")
}

// ## Settling

// What the buyer has to bring to settle on `day`.
pub fn Sale.amount_due(self, day: Date) -> Aud {
  // No credit has the vendor pay the buyer, or lets them off the deposit, the interest or the
  // costs.
  claim result >= @deposit_owing() + @interest(day) + @costs() >= 0

  @balance() + @interest(day) + @costs() - @proceeds.credit
}

// Nobody can be made to settle early, and what's owed counts every deposit and notice, so those
// come first.
pub spec fn Sale.is_due_on(self, day: Date) -> Bool {
  day >= @due()
    and (every paid in @deposits { day >= paid.received_on })
    and every notice in @notices { notice.fate is :withdrawn or day >= notice.served_on }
}

pub fn Sale.first_day_to_settle(self) -> Date {
  claim every day: Date { (result <= day) == @is_due_on(day) }

  var first: Date = @due()
  for paid in @deposits { first = max(first, paid.received_on) }
  for notice in @notices {
    if notice.counts() { first = max(first, notice.served_on) }
  }

  first
}

// The price, the costs and the interest on `day`, less the credit, the deposits and the funds that
// are available by then.
pub spec fn Sale.cents_lacking(self, day: Date) -> Int {
  opaque
  own_funds = @funds.filter(fund => fund.available_on <= day).sum(fund => fund.amount)
  (@contract.price + @costs_of_notices() - @deposits.sum(paid => paid.amount) - own_funds).units
    + @cents_of_interest(day)
    - @proceeds.credit.units
}

// Until another fund comes, what a sale lacks can only grow.
pub proof fn waiting_alone_never_helps(sale: Sale, day: Date, later: Date) {
  require day <= later
  require every fund in sale.funds {
    if fund.available_on <= later { fund.available_on <= day }
  }

  claim sale.cents_lacking(day) <= sale.cents_lacking(later)

  sum_le(
    sale.deposits,
    paid => sale.cent_days_before(paid, day),
    paid => sale.cent_days_before(paid, later),
  )
  prove sale.unpaid_cent_days(day) <= sale.unpaid_cent_days(later)
}

// How much has to come from other sales' proceeds to settle on `day`. A surplus is negative.
pub fn Sale.gap(self, day: Date) -> Aud {
  claim result
      + @proceeds.credit
      + @deposits.sum(paid => paid.amount)
      + @funds.filter(fund => fund.available_on <= day).sum(fund => fund.amount)
    == @contract.price + @interest(day) + @costs_of_notices()
  claim result.units == @cents_lacking(day)

  @amount_due(day) - @funds.sum(fund => if fund.available_on <= day { fund.amount } else { 0 })
}

pub fn Sale.has_settled_by(self, day: Date) -> Bool { @outcome is :settled(on) and on <= day }

pub fn Sale.end(edit self, outcome: Outcome) {
  @outcome = outcome
  @offer = none
}

pub fn Sale.terminate(edit self, reason: TerminationReason, today: Date) {
  claim succeeds
    == ((old self).is_open()
      and (reason is :rescinded
        or any it in @notices { it.fate is :standing and it.remedy_by < today }))
  claim if succeeds { @outcome == :terminated(today) and @terminated_for == reason }

  @check_open()
  if reason is :default and not @notices.any(notice => @status_of(notice, today) is :expired) {
    fail error.conflict("no default notice has expired", code: "no_expired_notice")
  }

  @terminated_for = reason
  @end(:terminated(today))
}
