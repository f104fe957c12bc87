// The stored data, and the rules that every change has to follow, whichever route makes it.
part chains, links, proofs/links

import error
import graph
import time { Date }
import server/saved_state { Tx }
import server/store
import ./access { agent_role }
import ./contract { Contract, Identity }
import ./forecast { Linked }
import ./groups { Link, arriving }
import ./money { Aud, Payment }
import ./sale { Offer, Sale, ServedNotice, Side }

// A sale's id and a member's. There's one row for each, so nobody acts for both sides.
pub type Appointment = (Text, Text)

// A conveyancer or solicitor who acts in one sale.
pub data Representative { name: Text, side: Side }
pub data ByMember { member: store.Index<Text> }

pub ByMember is store.Indexes<Appointment, Representative> {
  fn add_keys(edit self, key: Appointment, _row: Representative) { @member.add(key.1) }
}

// `pays_for` finds the sales whose proceeds are promised to a given one. Only open sales are in
// `due`. `identity` isn't unique, since older data may have a contract twice.
pub data SaleIndexes {
  pays_for: store.Index<Text>,
  due: store.Index<Date>,
  identity: store.Index<Identity>,
}

pub SaleIndexes is store.Indexes<Text, Sale> {
  fn add_keys(edit self, _id: Text, sale: Sale) {
    claim every to: Text {
      @pays_for.has(to) == ((old @pays_for).has(to) or sale.proceeds.promises.has(to))
    }

    claim if sale.is_open() { @due.has(sale.due()) }
    claim every key: Identity {
      @identity.has(key) == ((old @identity).has(key) or sale.identity() == key)
    }

    for to, _ in sale.proceeds.promises { @pays_for.add(to) }
    if sale.is_open() { @due.add(sale.due()) }
    if sale.identity() is some(key) { @identity.add(key) }
  }
}

pub type State {
  pub sales: store.Table<Text, Sale, store.InMemory, SaleIndexes> = store.Table(),
  pub representatives: store.Table<Appointment, Representative, store.InMemory, ByMember> =
    store.Table(),
}

pub State is store.Tables

pub const database = saved_state.Database<State>.new()

// For an id that came from another row, and not from a caller.
pub fn State.sale(self, id: Str) -> Sale { @sales.get(id) else panic("a sale is never removed") }

pub fn State.open_sales(self) -> List<Text> {
  claim every id: Text {
    if @has_open(id) { result.has(id) }
  }

  @sales.all_by(it => it.due).keys()
}

// The board shows every open sale in one reply, so there's a limit to them.
const max_open_sales = 2_000

// allow(slow-guard): a new sale has no payments to add up.
pub fn State.enter(edit self, id: Str, take contract: Contract) {
  @check_not_entered(contract)
  if @sales.all_by(it => it.due).count() >= max_open_sales {
    fail error.conflict("an agency has at most {max_open_sales} open sales", code: "too_many")
  }

  @sales.insert(id, Sale { contract })
}

// A sale that keeps its identity can be corrected even if older data has a copy of it.
pub fn State.correct(edit self, id: Str, take contract: Contract) {
  var sale = @sale(id)
  identity = sale.contract.identity()
  sale.correct(contract)
  if contract.identity() != identity { @check_not_entered(contract) }
  @sales.put(id, sale)
}

fn State.check_not_entered(self, contract: Contract) {
  if @sales.count_by(it => it.identity, contract.identity()) > 0 {
    fail error.conflict("another sale has that address and contract date", code: "duplicate")
  }
}

pub fn State.side_of(self, sale_id: Str, member_id: Str) -> Side? {
  @representatives.get((sale_id, member_id))?.side
}

// That ends their offer too.
pub fn State.remove_representative(edit self, sale_id: Str, member_id: Str) {
  @representatives.remove((sale_id, member_id))
  var sale = @sale(sale_id)
  if sale.offer?.by == member_id {
    sale.end_offer()
    @sales.put(sale_id, sale)
  }
}

pub fn State.end_appointments(edit self, member_id: Str) {
  claim @has_only_ended_offers(of: member_id, before: old self)

  for (sale_id, _) in @representatives.all_with_key(it => it.member, member_id).keys() {
    invariant @has_only_ended_offers(of: member_id, before: old self)

    @remove_representative(sale_id, member_id)
  }
}

// Whether every sale is as it was, except that this member's offers may have ended.
spec fn State.has_only_ended_offers(self, of: Str, before: State) -> Bool {
  every id: Text {
    identical(@sales.row(id), before.sales.row(id))
      or (before.sales.row(id) is some(was)
        and was.is_open()
        and was.offer?.by == of
        and identical(@sales.row(id), some(Sale { ..was, offer: none })))
  }
}

// The name of the representative who made this offer.
pub fn State.maker_of(self, sale_id: Str, offer: Offer) -> Text {
  if @representatives.get((sale_id, offer.by)) is some(maker) and maker.side == offer.side {
    return maker.name
  }

  panic("an offer ends when whoever made it stops acting for that side")
}

pub State is saved_state.Stored {
  keeps_members = true

  fn rules(before: State, after: State, edit tx: Tx) {
    // A new table won't compile until it's listed here.
    State { sales, representatives } = after
    is_agent = tx.role >= agent_role

    own_parts = sales.all_changes(before.sales, (id, was, now) => {
      is_own_part(was, now, tx.user_id, is_agent, before.side_of(id, tx.user_id))
    })

    kept_own_parts = tx.keeps_rule("each person changes only their own part of a sale", own_parts)
    proved require kept_own_parts

    agents_appoint =
      is_agent or representatives.all_changes(before.representatives, (_, _, _) => false)
    kept_agents_appoint =
      tx.keeps_rule("only an agent appoints or removes a representative", agents_appoint)
    proved require kept_agents_appoint

    // This one isn't proved, since a proof isn't told that a change begins with no new roles.
    dismissed_act_nowhere = tx.members.new_roles().all(new => {
      new.role >= agent_role or representatives.count_by(it => it.member, new.id) == 0
    })

    tx.guard_rule("a dismissed agent acts in no sale", dismissed_act_nowhere)

    entered_once = sales.all_changes(before.sales, (_, was, now) => {
      identity = now?.identity() else return true
      was?.identity() == identity or sales.count_by(it => it.identity, identity) == 1
    })

    kept_entered_once = tx.keeps_rule("no change makes two sales of one contract", entered_once)
    proved require kept_entered_once

    extended_alone = sales.all_changes(before.sales, (id, was, now) => match (was, now) {
      (some(earlier), some(sale)) => earlier.extensions == sale.extensions
        or sales.all_changes(before.sales, (changed, _, _) => changed == id)
      else => true
    })

    kept_extended_alone = tx.keeps_rule("an extension changes no other sale", extended_alone)
    proved require kept_extended_alone

    names_both_sides = sales.all_changes(before.sales, (id, was, now) => match (was, now) {
      (some(earlier), some(sale)) => earlier.extensions == sale.extensions
        or before.names_who_agreed(id, earlier, sale, accepted_by: tx.user_id)
      else => true
    })

    kept_names_both_sides =
      tx.keeps_rule("an extension names who agreed for each side", names_both_sides)
    proved require kept_names_both_sides

    paid_for = sales.all_changes(before.sales, (id, _, now) => match now?.outcome {
      some(:settled(day)) => before.has_settled(id) or after.is_paid_for(id, day)
      else => true
    })

    kept_paid_for = tx.keeps_rule("a sale settles only when it's paid for", paid_for)
    proved require kept_paid_for

    endings_last = sales.all_changes(before.sales, (_, was, now) => match (was, now) {
      (some(earlier), some(sale)) => earlier.is_open() or stays_as_it_ended(earlier, sale)
      else => true
    })

    kept_endings_last = tx.keeps_rule("a sale that has ended stays as it was", endings_last)
    proved require kept_endings_last

    stays_spent = sales.all_changes(before.sales, (_, was, now) => match (was, now) {
      (some(earlier), some(sale)) => earlier.proceeds.promises.all((to, amount) => {
        sale.proceeds.promised_to(to) == amount or not before.is_spent(earlier, to)
      })
      else => true
    })

    kept_stays_spent = tx.keeps_rule("proceeds that paid for a sale stay spent", stays_spent)
    proved require kept_stays_spent

    notices_last = sales.all_changes(before.sales, (_, was, now) => match (was, now) {
      (some(earlier), some(sale)) => keeps_notices(earlier, sale)
      else => true
    })

    kept_notices_last =
      tx.keeps_rule("a notice keeps the time that it gave, and never stands again", notices_last)
    proved require kept_notices_last

    // A notice in older data may be short of time until its contract is next corrected.
    full_time = sales.all_changes(before.sales, (_, was, now) => match (was, now) {
      (some(earlier), some(sale)) => gives_full_time(sale)
        or (sale.contract == earlier.contract and not gives_full_time(earlier))
      else => true
    })

    kept_full_time = tx.keeps_rule("a standing notice gives the contract's time", full_time)
    proved require kept_full_time

    // A sale begins with no notices, so this keeps every stored notice justified.
    justified = sales.all_changes(before.sales, (_, was, now) => match (was, now) {
      (some(earlier), some(sale)) =>
        has_justified_notices(sale) or not has_justified_notices(earlier)
      else => true
    })

    kept_justified = tx.keeps_rule("no notice is early, or stands for a paid deposit", justified)
    proved require kept_justified

    // A notice in older data may have unfair costs until the next payment or correction.
    fair_costs = sales.all_changes(before.sales, (_, was, now) => match (was, now) {
      (some(earlier), some(sale)) => not has_needless_notice(sale)
        or (sale.contract == earlier.contract
          and sale.deposits == earlier.deposits
          and has_needless_notice(earlier))
      else => true
    })

    kept_fair_costs =
      tx.keeps_rule("no costs are owed for a notice on a deposit that had come", fair_costs)
    proved require kept_fair_costs

    // Accepting an offer withdraws a settlement notice, so the vendor's has to be newer than that.
    agreed_afresh = sales.all_changes(before.sales, (_, was, now) => match (was, now) {
      (some(earlier), some(sale)) =>
        sale.offer?.side != :vendor or not adds_settlement_notice(earlier, sale)
      else => true
    })

    kept_agreed_afresh =
      tx.keeps_rule("no vendor's offer outlasts a new settlement notice", agreed_afresh)
    proved require kept_agreed_afresh

    forfeits_fairly = sales.all_changes(before.sales, (_, was, now) => match (was, now) {
      (some(earlier), some(sale)) => sale.terminated_for?.deposit_to != :vendor
        or sale.terminated_for == earlier.terminated_for
        or ends_after_a_notice(sale)
      else => true
    })

    kept_forfeits_fairly =
      tx.keeps_rule("a deposit is lost only after a notice has expired", forfeits_fairly)
    proved require kept_forfeits_fairly
  }
}

fn is_own_part(was: Sale?, now: Sale?, user_id: Str, is_agent: Bool, side: Side?) -> Bool {
  sale = now else return false
  earlier = was else return is_agent and sale == Sale { contract: sale.contract }

  // A new field won't compile until it's given to someone here.
  Sale {
    contract,
    deposits,
    funds,
    proceeds,
    extensions,
    offer,
    outcome,
    notices,
    terminated_for,
  } = sale

  (is_agent
      or (contract == earlier.contract
        and deposits == earlier.deposits
        and outcome == earlier.outcome
        and terminated_for == earlier.terminated_for))
    and (side == :buyer or funds == earlier.funds)
    and (side == :vendor or proceeds == earlier.proceeds)
    and (side == :vendor
      or (notices.size == earlier.notices.size and every at, notice in notices {
        notice == earlier.notices[at] or follows_from(notice, earlier, sale, is_agent)
      }))
    and (offer == earlier.offer
      or if offer is some(made) {
        side == made.side and made.by == user_id
      } else {
        is_agent or side is not none
      })
    and (extensions == earlier.extensions or accepts_offer(earlier, sale, side))
}

// Whether the deposit or an extension has ended this notice, whoever made that change. One that
// still stands can only have been given more time, by an agent's correction.
fn follows_from(notice: ServedNotice, earlier: Sale, sale: Sale, is_agent: Bool) -> Bool {
  match (notice.ground, notice.fate) {
    (_, :standing) => is_agent
    (:deposit, :remedied) => sale.deposit_owing() == 0
    (:deposit, :withdrawn) => was_paid_before(notice, sale)
    (:settlement, :withdrawn) => sale.extensions != earlier.extensions
    else => false
  }
}

fn accepts_offer(earlier: Sale, sale: Sale, side: Side?) -> Bool {
  earlier.offer is some(offer)
    and side is some(own)
    and own != offer.side
    and sale.extensions.last() is some(added)
    and added.settlement_date == offer.settlement_date
    and sale.extensions == earlier.extensions + [added]
}

// Whether the latest extension names the person whose offer stood and the one who accepted it, each
// for their own side.
fn State.names_who_agreed(self, id: Str, earlier: Sale, sale: Sale, accepted_by: Str) -> Bool {
  earlier.offer is some(offer)
    and sale.extensions.last()?.agreed_by is some(names)
    and @representatives.get((id, offer.by)) is some(one)
    and @representatives.get((id, accepted_by)) is some(other)
    and match (one.side, other.side) {
      (:buyer, :vendor) => names.buyer == one.name and names.vendor == other.name
      (:vendor, :buyer) => names.vendor == one.name and names.buyer == other.name
      else => false
    }
}

fn stays_as_it_ended(earlier: Sale, sale: Sale) -> Bool {
  sale == Sale { ..earlier, proceeds: sale.proceeds }
    and sale.proceeds.credit == earlier.proceeds.credit
}

// Whether each notice is as it was, has ended, or stands until the later day that the contract now
// gives. A new one gives the contract's time to remedy.
fn keeps_notices(earlier: Sale, sale: Sale) -> Bool {
  sale.notices.size >= earlier.notices.size and every at, notice in sale.notices {
    if earlier.notices.get(at) is some(was) {
      notice == ServedNotice { ..was, fate: notice.fate, remedy_by: notice.remedy_by }
        and (notice.fate == was.fate or was.fate is :standing or notice.fate is :withdrawn)
        and (notice.remedy_by == was.remedy_by
          or (notice.fate is :standing
            and days_given(was) < days_given(notice) == sale.contract.remedy_days))
    } else {
      days_given(notice) == sale.contract.remedy_days
    }
  }
}

fn days_given(notice: ServedNotice) -> Int { time.days_between(notice.served_on, notice.remedy_by) }

fn gives_full_time(sale: Sale) -> Bool {
  sale.notices.all(it => it.fate is not :standing or days_given(it) >= sale.contract.remedy_days)
}

// This doesn't ask notices.stet, or a mistake there would change the rule along with the code.
fn has_justified_notices(sale: Sale) -> Bool {
  Contract { deposit_due, grace_days, .. } = sale.contract
  sale.notices.all(notice => {
    notice.fate is :withdrawn or match notice.ground {
      :deposit => time.days_between(deposit_due, notice.served_on) > grace_days
        and (notice.fate is :remedied or sale.deposit_owing() > 0)
      :settlement =>
        time.days_between(sale.due(), notice.served_on) > grace_days and notice.fate is :standing
    }
  })
}

fn has_needless_notice(sale: Sale) -> Bool {
  sale.notices.any(
    it => it.ground is :deposit and it.fate is not :withdrawn and was_paid_before(it, sale)
  )
}

fn was_paid_before(notice: ServedNotice, sale: Sale) -> Bool {
  sale.deposit_owing() == 0 and not sale.deposits.any(paid => paid.received_on >= notice.served_on)
}

fn adds_settlement_notice(earlier: Sale, sale: Sale) -> Bool {
  any at, notice in sale.notices { at >= earlier.notices.size and notice.ground is :settlement }
}

fn ends_after_a_notice(sale: Sale) -> Bool {
  sale.outcome is :terminated(day)
    and sale.notices.any(notice => notice.fate is :standing and notice.remedy_by < day)
}
