// What each rule on notices in `State.rules` says, with its helpers below it. None of them asks
// notices.stet, or a mistake there would change the rule along with the code.
part of state

inline fn notices_last(before: State, after: State) -> Bool {
  all_edits(before, after, (_, earlier, sale) => keeps_notices(earlier, sale))
}

// Whether each notice is as it was, has ended, or stands until the later day that the contract now
// gives. A new one gives the contract's time to remedy.
fn keeps_notices(earlier: Sale, sale: Sale) -> Bool {
  sale.notices.size >= earlier.notices.size and every at, notice in sale.notices {
    if earlier.notices.get(at) is some(was) {
      notice == ServedNotice { ..was, fate: notice.fate, remedy_by: notice.remedy_by }
        and (notice.fate == was.fate or was.fate is :standing or notice.fate is :withdrawn)
        and (notice.remedy_by == was.remedy_by
          or (notice.fate is :standing
            and days_given(was) < days_given(notice) == sale.contract.remedy_days))
    } else {
      days_given(notice) == sale.contract.remedy_days
    }
  }
}

fn days_given(notice: ServedNotice) -> Int { time.days_between(notice.served_on, notice.remedy_by) }

// A notice in older data may be short of time until its contract is next corrected.
inline fn notices_give_full_time(before: State, after: State) -> Bool {
  all_edits(before, after, (_, earlier, sale) => {
    gives_full_time(sale) or (sale.contract == earlier.contract and not gives_full_time(earlier))
  })
}

fn gives_full_time(sale: Sale) -> Bool {
  sale.notices.all(it => it.fate is not :standing or days_given(it) >= sale.contract.remedy_days)
}

// A sale begins with no notices, so this keeps every stored notice justified.
inline fn notices_are_justified(before: State, after: State) -> Bool {
  all_edits(before, after, (_, earlier, sale) => {
    has_justified_notices(sale) or not has_justified_notices(earlier)
  })
}

fn has_justified_notices(sale: Sale) -> Bool {
  Contract { deposit_due, grace_days, .. } = sale.contract
  sale.notices.all(notice => {
    notice.fate is :withdrawn or match notice.ground {
      :deposit => time.days_between(deposit_due, notice.served_on) > grace_days
        and (notice.fate is :remedied or sale.deposit_owing() > 0)
      :settlement =>
        time.days_between(sale.due(), notice.served_on) > grace_days and notice.fate is :standing
    }
  })
}

// A notice in older data may have unfair costs until the next payment or correction.
inline fn costs_are_fair(before: State, after: State) -> Bool {
  all_edits(before, after, (_, earlier, sale) => {
    not has_needless_notice(sale)
      or (sale.contract == earlier.contract
        and sale.deposits == earlier.deposits
        and has_needless_notice(earlier))
  })
}

fn has_needless_notice(sale: Sale) -> Bool {
  sale.notices.any(
    it => it.ground is :deposit and it.fate is not :withdrawn and was_paid_before(it, sale)
  )
}

fn was_paid_before(notice: ServedNotice, sale: Sale) -> Bool {
  sale.deposit_owing() == 0 and not sale.deposits.any(paid => paid.received_on >= notice.served_on)
}

// Accepting an offer withdraws a settlement notice, so the vendor's has to be newer than that.
inline fn notices_end_vendors_offers(before: State, after: State) -> Bool {
  all_edits(before, after, (_, earlier, sale) => {
    sale.offer?.side != :vendor or not adds_settlement_notice(earlier, sale)
  })
}

fn adds_settlement_notice(earlier: Sale, sale: Sale) -> Bool {
  any at, notice in sale.notices { at >= earlier.notices.size and notice.ground is :settlement }
}

inline fn forfeits_are_fair(before: State, after: State) -> Bool {
  all_edits(before, after, (_, earlier, sale) => {
    sale.terminated_for?.deposit_to != :vendor
      or sale.terminated_for == earlier.terminated_for
      or ends_after_a_notice(sale)
  })
}

fn ends_after_a_notice(sale: Sale) -> Bool {
  sale.outcome is :terminated(day)
    and sale.notices.any(notice => notice.fate is :standing and notice.remedy_by < day)
}
