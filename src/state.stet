// The stored data, and the list of rules that every change has to follow, whichever route makes it.
part chains, links, notice_rules, rules, proofs/links

import error
import graph
import time { Date }
import server/saved_state { Tx }
import server/store
import ./access { agent_role }
import ./contract { Contract, Identity }
import ./forecast { Linked }
import ./groups { Link, arriving }
import ./money { Aud, Payment }
import ./sale { Offer, Sale, ServedNotice, Side }

// A sale's id and a member's. There's one row for each, so nobody acts for both sides.
pub type Appointment = (Text, Text)

// A conveyancer or solicitor who acts in one sale.
pub data Representative { name: Text, side: Side }
pub data ByMember { member: store.Index<Text> }

pub ByMember is store.Indexes<Appointment, Representative> {
  fn add_keys(edit self, key: Appointment, _row: Representative) { @member.add(key.1) }
}

// `pays_for` finds the sales whose proceeds are promised to a given one. Only open sales are in
// `due`. `identity` isn't unique, since older data may have a contract twice.
pub data SaleIndexes {
  pays_for: store.Index<Text>,
  due: store.Index<Date>,
  identity: store.Index<Identity>,
}

pub SaleIndexes is store.Indexes<Text, Sale> {
  fn add_keys(edit self, _id: Text, sale: Sale) {
    claim every to: Text {
      @pays_for.has(to) == ((old @pays_for).has(to) or sale.proceeds.promises.has(to))
    }

    claim if sale.is_open() { @due.has(sale.due()) }
    claim every key: Identity {
      @identity.has(key) == ((old @identity).has(key) or sale.identity() == key)
    }

    for to, _ in sale.proceeds.promises { @pays_for.add(to) }
    if sale.is_open() { @due.add(sale.due()) }
    if sale.identity() is some(key) { @identity.add(key) }
  }
}

pub type State {
  pub sales: store.Table<Text, Sale, store.InMemory, SaleIndexes> = store.Table(),
  pub representatives: store.Table<Appointment, Representative, store.InMemory, ByMember> =
    store.Table(),
}

pub State is store.Tables

pub const database = saved_state.Database<State>.new()

// For an id that came from another row, and not from a caller.
pub fn State.sale(self, id: Str) -> Sale { @sales.get(id) else panic("a sale is never removed") }

pub fn State.open_sales(self) -> List<Text> {
  claim every id: Text {
    if @has_open(id) { result.has(id) }
  }

  @sales.all_by(it => it.due).keys()
}

// The board shows every open sale in one reply, so there's a limit to them.
const max_open_sales = 2_000

// allow(slow-guard): a new sale has no payments to add up.
pub fn State.enter(edit self, id: Str, take contract: Contract) {
  @check_not_entered(contract)
  if @sales.all_by(it => it.due).count() >= max_open_sales {
    fail error.conflict("an agency has at most {max_open_sales} open sales", code: "too_many")
  }

  @sales.insert(id, Sale { contract })
}

// A sale that keeps its identity can be corrected even if older data has a copy of it.
pub fn State.correct(edit self, id: Str, take contract: Contract) {
  var sale = @sale(id)
  identity = sale.contract.identity()
  sale.correct(contract)
  if contract.identity() != identity { @check_not_entered(contract) }
  @sales.put(id, sale)
}

fn State.check_not_entered(self, contract: Contract) {
  if @sales.count_by(it => it.identity, contract.identity()) > 0 {
    fail error.conflict("another sale has that address and contract date", code: "duplicate")
  }
}

pub fn State.side_of(self, sale_id: Str, member_id: Str) -> Side? {
  @representatives.get((sale_id, member_id))?.side
}

// That ends their offer too.
pub fn State.remove_representative(edit self, sale_id: Str, member_id: Str) {
  @representatives.remove((sale_id, member_id))
  var sale = @sale(sale_id)
  if sale.offer?.by == member_id {
    sale.end_offer()
    @sales.put(sale_id, sale)
  }
}

pub fn State.end_appointments(edit self, member_id: Str) {
  claim @has_only_ended_offers(of: member_id, before: old self)

  for (sale_id, _) in @representatives.all_with_key(it => it.member, member_id).keys() {
    invariant @has_only_ended_offers(of: member_id, before: old self)

    @remove_representative(sale_id, member_id)
  }
}

// Whether every sale is as it was, except that this member's offers may have ended.
spec fn State.has_only_ended_offers(self, of: Str, before: State) -> Bool {
  every id: Text {
    identical(@sales.row(id), before.sales.row(id))
      or (before.sales.row(id) is some(was)
        and was.is_open()
        and was.offer?.by == of
        and identical(@sales.row(id), some(Sale { ..was, offer: none })))
  }
}

pub fn State.agree_to(edit self, id: Str, take offer: Offer, today: Date) {
  var sale = @sale(id)
  sale.agree_to(offer, today, it => @maker_of(id, it))
  @sales.put(id, sale)
}

// The name of the representative who made this offer.
fn State.maker_of(self, sale_id: Str, offer: Offer) -> Text {
  if @representatives.get((sale_id, offer.by)) is some(maker) and maker.side == offer.side {
    return maker.name
  }

  panic("an offer ends when whoever made it stops acting for that side")
}

pub State is saved_state.Stored {
  keeps_members = true

  // Each rule is a function in rules.stet or notice_rules.stet.
  fn rules(before: State, after: State, edit tx: Tx) {
    // A new table won't compile until it's listed here.
    State { sales: _, representatives: _ } = after
    is_agent = tx.role >= agent_role

    // Who changes what

    kept_own_parts = tx.keeps_rule(
      "each person changes only their own part of a sale",
      own_parts_only(before, after, tx.user_id, is_agent),
    )
    proved require kept_own_parts

    kept_agents_appoint = tx.keeps_rule(
      "only an agent appoints or removes a representative",
      is_agent or same_representatives(before, after),
    )
    proved require kept_agents_appoint

    // This one isn't proved, since a proof isn't told that a change begins with no new roles.
    tx.guard_rule("a dismissed agent acts in no sale", dismissed_act_nowhere(after, tx))

    // Contracts and their extensions

    kept_entered_once = tx.keeps_rule(
      "no change makes two sales of one contract",
      contracts_are_entered_once(before, after),
    )
    proved require kept_entered_once

    kept_extended_alone =
      tx.keeps_rule("an extension changes no other sale", extensions_change_one_sale(before, after))
    proved require kept_extended_alone

    kept_names_both_sides = tx.keeps_rule(
      "an extension names who agreed for each side",
      extensions_name_both_sides(before, after, tx.user_id),
    )
    proved require kept_names_both_sides

    // How a sale ends

    kept_paid_for = tx.keeps_rule(
      "a sale settles only when it's paid for",
      settlements_are_paid_for(before, after),
    )
    proved require kept_paid_for

    kept_endings_last =
      tx.keeps_rule("a sale that has ended stays as it was", endings_last(before, after))
    proved require kept_endings_last

    kept_stays_spent =
      tx.keeps_rule("proceeds that paid for a sale stay spent", proceeds_stay_spent(before, after))
    proved require kept_stays_spent

    // Notices

    kept_notices_last =
      tx.keeps_rule("a notice never loses time or stands again", notices_last(before, after))
    proved require kept_notices_last

    kept_full_time = tx.keeps_rule(
      "a standing notice gives the contract's time",
      notices_give_full_time(before, after),
    )
    proved require kept_full_time

    kept_justified = tx.keeps_rule(
      "no notice is early, or stands for a paid deposit",
      notices_are_justified(before, after),
    )
    proved require kept_justified

    kept_fair_costs = tx.keeps_rule(
      "no costs are owed for a notice on a deposit that had come",
      costs_are_fair(before, after),
    )
    proved require kept_fair_costs

    kept_agreed_afresh = tx.keeps_rule(
      "no vendor's offer outlasts a new settlement notice",
      notices_end_vendors_offers(before, after),
    )
    proved require kept_agreed_afresh

    kept_forfeits_fairly = tx.keeps_rule(
      "a deposit is lost only after a notice has expired",
      forfeits_are_fair(before, after),
    )
    proved require kept_forfeits_fairly
  }
}
