// One sale's default notices: when one may be issued, and what becomes of those that are served.
part of sale

const max_notices = 20

// What a default notice would be for.
pub type Ground = deposit | settlement
pub Ground is Json

// ## When one may be issued

// The first day on which a default notice may be issued, or none if the buyer has done that part.
pub fn Sale.notice_day(self, ground: Ground) -> Date? {
  if not @is_open() or (ground is :deposit and @deposit_owing() <= 0) { return none }
  @day_after_grace(ground)
}

fn Sale.day_after_grace(self, ground: Ground) -> Date {
  deadline = match ground {
    :deposit => @contract.deposit_due
    :settlement => @due()
  }

  deadline.plus_days(@contract.grace_days + 1) else panic("a contract's dates are before 3000")
}

pub fn Sale.may_issue_notice(self, ground: Ground, today: Date) -> Bool {
  claim result
    == (@is_open() and match ground {
      :deposit => @deposit_paid() < @contract.deposit
        and time.days_between(@contract.deposit_due, today) > @contract.grace_days
      :settlement => time.days_between(@due(), today) > @contract.grace_days
    })

  @notice_day(ground) is some(first_day) and today >= first_day
}

// ## Those that have been served

// A notice that's `standing` on a sale that has settled was remedied by that.
pub type Fate = standing | remedied | withdrawn

// `remedy_by` is stored, so that no correction of the contract can bring it forward.
pub data ServedNotice {
  id: Text,
  ground: Ground,
  served_on: Day,
  costs: Amount,
  remedy_by: Date,
  fate: Fate = :standing,
}

// The buyer owes the costs of a notice that counts, and neither a settlement nor a correction can
// contradict its date.
fn ServedNotice.counts(self) -> Bool { @fate is not :withdrawn }

pub fn Sale.costs(self) -> Aud {
  claim result == @costs_of_notices()

  @notices.sum(notice => if notice.counts() { notice.costs } else { 0 })
}

pub spec fn Sale.costs_of_notices(self) -> Aud {
  @notices.filter(notice => notice.fate is not :withdrawn).sum(notice => notice.costs)
}

pub type NoticeStatus = running | expired | remedied | withdrawn
pub NoticeStatus is Json

// Time stops for a sale's notices on the day that it's terminated.
pub fn Sale.status_of(self, notice: ServedNotice, today: Date) -> NoticeStatus {
  match (notice.fate, @outcome) {
    (:withdrawn, _) => :withdrawn
    (:remedied, _) | (:standing, :settled(_)) => :remedied
    (:standing, :open) => notice.running_or_expired(today)
    (:standing, :terminated(day)) => notice.running_or_expired(day)
  }
}

fn ServedNotice.running_or_expired(self, day: Date) -> NoticeStatus {
  if day <= @remedy_by { :running } else { :expired }
}

// allow(slow-guard): it adds up at most 20 payments.
pub fn Sale.serve(edit self, id: Str, ground: Ground, served_on: Day, costs: Amount, today: Date) {
  // A notice that the contract allows is never refused, unless one stands or there are too many.
  claim succeeds
    == (served_on <= today
      and (old self).may_issue_notice(ground, served_on)
      and (every it in old @notices { it.ground != ground or it.fate is not :standing })
      and (old @notices).size < 20)

  // It ends no offer but the vendor's, and only a settlement notice does.
  claim if fails or ground is :deposit or (old @offer)?.side == :buyer { @offer == old @offer }

  @check_open()
  if served_on > today {
    fail error.conflict("a notice is recorded once it has been served", code: "in_the_future")
  }

  if not @may_issue_notice(ground, served_on) {
    fail error.conflict("the contract doesn't allow that notice on that day", code: "too_early")
  }

  if @notices.any(notice => notice.ground == ground and notice.fate is :standing) {
    fail error.conflict("a notice on that ground stands", code: "already_served")
  }

  if @notices.size >= max_notices {
    fail error.conflict("a sale has at most {max_notices} notices", code: "too_many")
  }

  remedy_by = @contract.last_day_to_remedy(served_on)
  @notices.push(ServedNotice { id, ground, served_on, costs, remedy_by })
  if ground is :settlement and @offer?.side == :vendor { @offer = none }
}

// allow(slow-guard): it adds up at most 20 payments.
fn Sale.give_notices_full_time(edit self) {
  claim identical(self, Sale { ..old self, notices: @notices })
  claim @notices.size == (old @notices).size and every at, notice in @notices {
    was = (old @notices)[at]
    notice == ServedNotice { ..was, remedy_by: notice.remedy_by }
      and if was.fate is :standing
          and time.days_between(was.served_on, was.remedy_by) < @contract.remedy_days {
            time.days_between(was.served_on, notice.remedy_by) == @contract.remedy_days
          } else {
            notice.remedy_by == was.remedy_by
          }
  }

  @notices = @notices.map(notice => {
    if notice.fate is not :standing { return notice }
    remedy_by = max(notice.remedy_by, @contract.last_day_to_remedy(notice.served_on))
    ServedNotice { ..notice, remedy_by }
  })
}

// allow(slow-guard): it adds up at most 20 payments.
pub fn Sale.withdraw_notice(edit self, notice_id: Str) {
  @check_open()
  at = error.found(@notices.find_where(notice => notice.id == notice_id))
  @notices[at].fate = :withdrawn
}

// allow(slow-guard): it adds up at most 20 payments.
fn Sale.withdraw_settlement_notice(edit self) {
  @notices = @notices.map(notice => {
    if notice.ground is :settlement and notice.fate is :standing {
      ServedNotice { ..notice, fate: :withdrawn }
    } else {
      notice
    }
  })
}

// This is stored, so that a notice doesn't stand again if the payment is removed.
// allow(slow-guard): it adds up at most 20 payments.
fn Sale.end_notices_if_deposit_is_paid(edit self) {
  if @deposit_owing() > 0 { return }
  @notices = @notices.map(notice => {
    if notice.ground is :settlement or not notice.counts() { return notice }
    was_needless = @deposits.all(paid => paid.received_on < notice.served_on)
    ServedNotice { ..notice, fate: if was_needless { :withdrawn } else { :remedied } }
  })
}

// Whether a notice that isn't withdrawn was served before the contract's days of grace ended.
fn Sale.has_early_notice(self) -> Bool {
  claim result == any it in @notices {
    deadline = if it.ground is :deposit { @contract.deposit_due } else { @due() }
    it.fate is not :withdrawn and time.days_between(deadline, it.served_on) <= @contract.grace_days
  }

  @notices.any(it => it.counts() and it.served_on < @day_after_grace(it.ground))
}
