// What each rule in `State.rules` says, apart from those on notices. Some look like the code that
// they check, and are kept apart from it so that one slip can't change both. A rule's own
// function is `inline`, so that its proof can follow the rows that each route edits.
part of state

// Whether `rule` is true of each sale that was edited. It's given the sale's id, the sale as it was
// and the sale as it is. That leaves out a new sale, which `is_own_part` allows only a contract.
inline fn all_edits(before: State, after: State, rule: fn(Text, Sale, Sale) -> Bool) -> Bool {
  after.sales.all_changes(before.sales, (id, was, now) => match (was, now) {
    (some(earlier), some(sale)) => rule(id, earlier, sale)
    else => true
  })
}

// ## Who changes what

inline fn own_parts_only(before: State, after: State, user_id: Str, is_agent: Bool) -> Bool {
  after.sales.all_changes(before.sales, (id, was, now) => {
    is_own_part(was, now, user_id, is_agent, before.side_of(id, user_id))
  })
}

fn is_own_part(was: Sale?, now: Sale?, user_id: Str, is_agent: Bool, side: Side?) -> Bool {
  sale = now else return false
  earlier = was else return is_agent and sale == Sale { contract: sale.contract }

  // A new field won't compile until it's given to someone here.
  Sale {
    contract,
    deposits,
    funds,
    proceeds,
    extensions,
    offer,
    outcome,
    notices,
    terminated_for,
  } = sale

  (is_agent
      or (contract == earlier.contract
        and deposits == earlier.deposits
        and outcome == earlier.outcome
        and terminated_for == earlier.terminated_for))
    and (side == :buyer or funds == earlier.funds)
    and (side == :vendor or proceeds == earlier.proceeds)
    and (side == :vendor
      or (notices.size == earlier.notices.size and every at, notice in notices {
        notice == earlier.notices[at]
          or (is_agent and notice.fate is :standing)  // A correction may give it more time.
          or is_ended_by_deposit_or_extension(notice, earlier, sale)
      }))
    and (offer == earlier.offer
      or if offer is some(made) {
        side == made.side and made.by == user_id
      } else {
        is_agent or side is not none
      })
    and (extensions == earlier.extensions or accepts_offer(earlier, sale, side))
}

// A notice can end in these ways without the vendor's side, whoever made that change.
fn is_ended_by_deposit_or_extension(notice: ServedNotice, earlier: Sale, sale: Sale) -> Bool {
  match (notice.ground, notice.fate) {
    (:deposit, :remedied) => sale.deposit_owing() == 0
    (:deposit, :withdrawn) => was_paid_before(notice, sale)
    (:settlement, :withdrawn) => sale.extensions != earlier.extensions
    else => false
  }
}

fn accepts_offer(earlier: Sale, sale: Sale, side: Side?) -> Bool {
  earlier.offer is some(offer)
    and side is some(own)
    and own != offer.side
    and sale.extensions.last() is some(added)
    and added.settlement_date == offer.settlement_date
    and sale.extensions == earlier.extensions + [added]
}

inline fn same_representatives(before: State, after: State) -> Bool {
  after.representatives.all_changes(before.representatives, (_, _, _) => false)
}

fn dismissed_act_nowhere(after: State, tx: Tx) -> Bool {
  tx.members.new_roles().all(new => {
    new.role >= agent_role or after.representatives.count_by(it => it.member, new.id) == 0
  })
}

// ## Contracts and their extensions

inline fn contracts_are_entered_once(before: State, after: State) -> Bool {
  after.sales.all_changes(before.sales, (_, was, now) => {
    identity = now?.identity() else return true
    was?.identity() == identity or after.sales.count_by(it => it.identity, identity) == 1
  })
}

inline fn extensions_change_one_sale(before: State, after: State) -> Bool {
  all_edits(before, after, (id, earlier, sale) => {
    earlier.extensions == sale.extensions
      or after.sales.all_changes(before.sales, (changed, _, _) => changed == id)
  })
}

inline fn extensions_name_both_sides(before: State, after: State, accepted_by: Str) -> Bool {
  all_edits(before, after, (id, earlier, sale) => {
    earlier.extensions == sale.extensions or before.names_who_agreed(id, earlier, sale, accepted_by)
  })
}

// Whether the latest extension names the person whose offer stood and the one who accepted it, each
// for their own side.
fn State.names_who_agreed(self, id: Str, earlier: Sale, sale: Sale, accepted_by: Str) -> Bool {
  earlier.offer is some(offer)
    and sale.extensions.last()?.agreed_by is some(names)
    and @representatives.get((id, offer.by)) is some(one)
    and @representatives.get((id, accepted_by)) is some(other)
    and match (one.side, other.side) {
      (:buyer, :vendor) => names.buyer == one.name and names.vendor == other.name
      (:vendor, :buyer) => names.vendor == one.name and names.buyer == other.name
      else => false
    }
}

// ## How a sale ends

inline fn settlements_are_paid_for(before: State, after: State) -> Bool {
  after.sales.all_changes(before.sales, (id, _, now) => match now?.outcome {
    some(:settled(day)) => before.has_settled(id) or after.is_paid_for(id, day)
    else => true
  })
}

inline fn endings_last(before: State, after: State) -> Bool {
  all_edits(
    before,
    after,
    (_, earlier, sale) => earlier.is_open() or stays_as_it_ended(earlier, sale),
  )
}

fn stays_as_it_ended(earlier: Sale, sale: Sale) -> Bool {
  sale == Sale { ..earlier, proceeds: sale.proceeds }
    and sale.proceeds.credit == earlier.proceeds.credit
}

inline fn proceeds_stay_spent(before: State, after: State) -> Bool {
  all_edits(before, after, (_, earlier, sale) => earlier.proceeds.promises.all((to, amount) => {
    sale.proceeds.promised_to(to) == amount or not before.is_spent(earlier, to)
  }))
}
