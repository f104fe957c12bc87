// Why settling all that can settle, on each turning point alone, gives the best timetable.
part of forecast

spec fn days_of(settlings: [Settling?]) -> [Date?] { settlings.map(it => it?.day) }

// Whether the points have the first day on which this sale may settle, and each fund's after that.
spec fn has_points_of(points: [Date], linked: Linked, today: Date) -> Bool {
  any first in points {
    is_first_chance(first, linked, today) and every fund in linked.sale.funds {
      fund.available_on <= first or points.has(fund.available_on)
    }
  }
}

spec fn is_first_chance(first: Date, linked: Linked, today: Date) -> Bool {
  every day: Date { (first <= day) == linked.may_settle_on(day, today) }
}

spec fn are_turning_points(points: [Date], chain: [Linked], today: Date) -> Bool {
  (every later in 0..points.size {
    every sooner in 0..later { points[sooner] <= points[later] }
  }) and every at in 0..chain.size { has_points_of(points, chain[at], today) }
}

proof fn more_points_do_too(points: [Date], more: [Date], linked: Linked, today: Date) {
  require has_points_of(points, linked, today), every day in points { more.has(day) }
  claim has_points_of(more, linked, today)
}

// Whether all of `group` could settle on `day`, after the sales in `settled`.
spec fn can_join(group: [Bool], settled: [Bool], day: Date, chain: [Linked], today: Date) -> Bool {
  group.size == chain.size and settled.size == chain.size and every at in 0..chain.size {
    if group[at] {
      not settled[at]
        and chain[at].may_settle_on(day, today)
        and chain[at].sale.cents_lacking(day)
          <= (
            chain[at].received
              + arriving(chain[at].links, settled)
              + arriving(chain[at].links, group)
          ).units
    }
  }
}

spec fn is_all_that_can_join(
  group: [Bool],
  settled: [Bool],
  day: Date,
  chain: [Linked],
  today: Date,
) -> Bool {
  can_join(group, settled, day, chain, today) and every other: List<Bool> {
    if can_join(other, settled, day, chain, today) { is_within(other, group) }
  }
}

// After the last turning point there's no `next` one, and every day counts as before it.
spec fn is_before(day: Date, next: Date?) -> Bool {
  if next is some(point) { day < point } else { true }
}

spec fn is_best_before(
  next: Date?,
  chain: [Linked],
  days: [Date?],
  settled: [Bool],
  today: Date,
) -> Bool {
  can_be_kept(chain, days, today)
    and is_record_of(days, settled, next)
    and every other: List<Date?> {
      if can_be_kept(chain, other, today) { keeps_up(days, other, next) }
    }
}

spec fn is_record_of(days: [Date?], settled: [Bool], next: Date?) -> Bool {
  settled.size == days.size and every at in 0..days.size {
    settled[at] == (days[at] is not none)
      and if days[at] is some(day) and next is some(point) { day <= point } else { true }
  }
}

// Whether `days` is as early as `other`, for the sales that `other` settles before `next`.
spec fn keeps_up(days: [Date?], other: [Date?], next: Date?) -> Bool {
  days.size == other.size and every at in 0..other.size {
    if other[at] is some(day) and is_before(day, next) { days[at] is some(on) and on <= day }
  }
}

spec fn adds(after: [Date?], before: [Date?], group: [Bool], day: Date) -> Bool {
  after.size == group.size and before.size == group.size and every at in 0..group.size {
    after[at] == if group[at] { some(day) } else { before[at] }
  }
}

proof fn nothing_settles_at_first(
  chain: [Linked],
  days: [Date?],
  settled: [Bool],
  points: [Date],
  today: Date,
) {
  require are_turning_points(points, chain, today),
    days.size == chain.size,
    settled.size == chain.size
  require every at in 0..chain.size { days[at] is none and not settled[at] }
  claim is_best_before(points.get(0), chain, days, settled, today)
}

// A sale that may settle between two turning points may on the first, and lacks no more then.
proof fn no_better_between(linked: Linked, points: [Date], done: Int, day: Date, today: Date) {
  require 0 <= done < points.size, points[done] <= day, is_before(day, points.get(done + 1))
  require every later in 0..points.size {
    every sooner in 0..later { points[sooner] <= points[later] }
  }

  require has_points_of(points, linked, today), linked.may_settle_on(day, today)
  claim linked.may_settle_on(points[done], today)
  claim linked.sale.cents_lacking(points[done]) <= linked.sale.cents_lacking(day)

  waiting_alone_never_helps(linked.sale, points[done], day)
}

proof fn stays_covered(
  chain: [Linked],
  day: Date,
  before: [Date?],
  settled: [Bool],
  group: [Bool],
  after: [Date?],
  today: Date,
) {
  require can_be_kept(chain, before, today), is_record_of(before, settled, day)
  require can_join(group, settled, day, chain, today), adds(after, before, group, day)
  claim can_be_kept(chain, after, today)

  prove every at in 0..chain.size {
    if after[at] is some(on) { chain[at].can_settle(on, settled_by(after, on), today) }
  } by {
    if group[at] {
      groups.proceeds_add_up(chain[at].links, settled_by(after, day), settled, group)
    } else if before[at] is some(then) {
      groups.more_sales_bring_more(
        chain[at].links,
        settled_by(before, then),
        settled_by(after, then),
      )
    }
  }
}

// The sales that another timetable settles before the next turning point could all settle on this
// one.
proof fn stays_ahead(
  chain: [Linked],
  points: [Date],
  done: Int,
  before: [Date?],
  settled: [Bool],
  group: [Bool],
  after: [Date?],
  other: [Date?],
  today: Date,
) {
  require are_turning_points(points, chain, today), 0 <= done < points.size, chain.size <= 1 << 48
  require can_be_kept(chain, other, today),
    keeps_up(before, other, points[done]),
    is_record_of(before, settled, points[done])
  require is_all_that_can_join(group, settled, points[done], chain, today),
    adds(after, before, group, points[done])
  claim keeps_up(after, other, points.get(done + 1))

  rivals = range_list(0, chain.size)
    .map(at => not settled[at] and other[at] is some(day) and is_before(day, points.get(done + 1)))
  both = range_list(0, chain.size).map(at => settled[at] or rivals[at])
  prove every at in 0..chain.size {
    if rivals[at] {
      chain[at].may_settle_on(points[done], today)
        and chain[at].sale.cents_lacking(points[done])
          <= (
            chain[at].received
              + arriving(chain[at].links, settled)
              + arriving(chain[at].links, rivals)
          ).units
    }
  } by {
    if other[at] is some(day) {
      no_better_between(chain[at], points, done, day, today)
      groups.proceeds_add_up(chain[at].links, both, settled, rivals)
      groups.more_sales_bring_more(chain[at].links, settled_by(other, day), both)
    }
  }

  prove can_join(rivals, settled, points[done], chain, today)
}

proof fn one_more_day(
  chain: [Linked],
  points: [Date],
  done: Int,
  before: [Date?],
  had_settled: [Bool],
  group: [Bool],
  after: [Date?],
  settled: [Bool],
  today: Date,
) {
  require are_turning_points(points, chain, today), 0 <= done < points.size, chain.size <= 1 << 48
  require is_best_before(points.get(done), chain, before, had_settled, today)
  require is_all_that_can_join(group, had_settled, points[done], chain, today),
    adds(after, before, group, points[done])
  require is_split(settled, had_settled, group)
  claim is_best_before(points.get(done + 1), chain, after, settled, today)

  stays_covered(chain, points[done], before, had_settled, group, after, today)
  prove every other: List<Date?> {
    if can_be_kept(chain, other, today) { keeps_up(after, other, points.get(done + 1)) }
  } by {
    stays_ahead(chain, points, done, before, had_settled, group, after, other, today)
  }
}

// ## Waiting for a fund

spec fn Linked.gains_on_a_fund_day(self, day: Date) -> Bool {
  any fund in @sale.funds {
    fund.available_on > day and @cents_short(fund.available_on) < @cents_short(day)
  }
}

// If a later day leaves less to find, then so does the day of the last fund that has come by then.
proof fn only_a_fund_helps(linked: Linked, day: Date, later: Date) {
  require later > day, linked.cents_short(later) < linked.cents_short(day)
  claim linked.gains_on_a_fund_day(day)

  last = linked.sale.funds.map(fund => fund.available_on).filter(on => day < on <= later).max()
  waiting_alone_never_helps(linked.sale, last else day, later)
}
