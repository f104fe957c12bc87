// When each sale in a chain will settle, if every one settles as soon as its recorded money allows.
part proofs/forecast

import json { Json }
import time { Date }
import ./groups { Link, Need, arriving, is_split, is_within, members }
import ./money { Aud }
import ./sale { Sale, waiting_alone_never_helps }

// An open sale in a chain, which is a list of all the open sales that promises join to each other.
// `received` is the proceeds of sales that have settled, and `links` those that are still to come.
// `lost` has the ids of the terminated sales that had promised it some. `late_until` is for
// asking what would happen if its buyer couldn't settle before then.
pub data Linked {
  id: Text,
  sale: Sale,
  received: Aud,
  links: List<Link>,
  lost: List<Text> = [],
  late_until: Date? = none,
}

// The day on which it ought to settle. Once its date has passed, that's today.
pub fn Linked.target(self, today: Date) -> Date { max(today, @sale.first_day_to_settle()) }

pub spec fn Linked.may_settle_on(self, day: Date, today: Date) -> Bool {
  day >= today and @sale.is_due_on(day) and day >= (@late_until else today)
}

pub fn Linked.first_chance(self, today: Date) -> Date {
  claim every day: Date { (result <= day) == @may_settle_on(day, today) }

  max(@target(today), @late_until else today)
}

// How much it needs from its links to settle on `day`.
pub fn Linked.gap(self, day: Date) -> Aud { @sale.gap(day) - @received }

// Whether it can settle on `day`, to the cent, with the proceeds of the sales in `settled`.
pub spec fn Linked.can_settle(self, day: Date, settled: [Bool], today: Date) -> Bool {
  @may_settle_on(day, today)
    and @sale.cents_lacking(day) <= (@received + arriving(@links, settled)).units
}

fn Linked.promised(self) -> Aud { @links.sum(link => link.amount) }

spec fn Linked.cents_short(self, day: Date) -> Int {
  max(0, @sale.cents_lacking(day) - (@received + @links.sum(link => link.amount)).units)
}

// What would be missing on `day` even if every promise to it were kept.
pub fn Linked.shortfall(self, day: Date) -> Aud {
  claim result.units == @cents_short(day)

  max(0, @gap(day) - @promised())
}

spec fn Linked.are_shortfalls_with_funds(self, amounts: [Aud]) -> Bool {
  amounts.size == @sale.funds.size
    and every at, fund in @sale.funds { amounts[at].units == @cents_short(fund.available_on) }
}

// The shortfall on the day that each of its funds comes.
fn Linked.shortfalls_with_funds(self) -> List<Aud> {
  claim @are_shortfalls_with_funds(result)

  @sale.funds.map(fund => @shortfall(fund.available_on))
}

// Whether some day after `day` would leave its buyer less to find. Only a fund lowers a shortfall,
// so the days to try are those in `with_funds`, which a forecast works out just once.
fn Linked.gains_by_waiting(self, day: Date, with_funds: [Aud]) -> Bool {
  proved require @are_shortfalls_with_funds(with_funds)
  claim result == any later: Date { later > day and @cents_short(later) < @cents_short(day) }

  prove every later: Date {
    if later > day and @cents_short(later) < @cents_short(day) { @gains_on_a_fund_day(day) }
  } by {
    only_a_fund_helps(self, day, later)
  }

  shortfall = @shortfall(day)
  any at, fund in @sale.funds { fund.available_on > day and with_funds[at] < shortfall }
}

// - `ready`: it can settle today.
// - `on_track`: it can settle on its date, which is still to come.
// - `delayed`: it can settle, but not today or on its date.
// - `stuck`: it can never settle on what's recorded.
pub type Status = ready | on_track | delayed | stuck
pub Status is Json

// How one sale settles. `group` is the sales that settle at that moment, and `turn` is its place
// among all of the chain's groups. `paid_by` is those of its links that have settled before then.
pub data Settling { day: Date, turn: Size, group: List<Size>, paid_by: List<Size> }

// For a sale that's stuck, `settling` is how it would settle if every stuck buyer in the chain
// found their `shortfall`. That includes the interest up to then.
pub data Prospect { status: Status, settling: Settling, shortfall: Aud }

pub fn Prospect.is_on_time(self) -> Bool { @status is :ready | :on_track }

pub fn Prospect.settles_by(self, day: Date) -> Bool {
  @status is not :stuck and @settling.day <= day
}

// A timetable has the day on which each sale settles, or none if it never does.
pub spec fn timetable(prospects: [Prospect]) -> [Date?] {
  prospects.map(it => if it.status is :stuck { none } else { some(it.settling.day) })
}

pub spec fn settled_by(days: [Date?], day: Date) -> [Bool] {
  days.map(it => it is some(on) and on <= day)
}

// Whether each sale in a timetable is covered on its day, by sales that settle by then.
pub spec fn can_be_kept(chain: [Linked], days: [Date?], today: Date) -> Bool {
  days.size == chain.size and every at in 0..chain.size {
    if days[at] is some(day) { chain[at].can_settle(day, settled_by(days, day), today) }
  }
}

// Whether `days` settles every sale that `other` does, and no later.
pub spec fn is_as_early(days: [Date?], other: [Date?]) -> Bool {
  days.size == other.size and every at in 0..days.size {
    if other[at] is some(day) { days[at] is some(on) and on <= day }
  }
}

pub spec fn is_best(chain: [Linked], days: [Date?], today: Date) -> Bool {
  can_be_kept(chain, days, today) and every other: List<Date?> {
    if can_be_kept(chain, other, today) { is_as_early(days, other) }
  }
}

// Whether the status is the one for its day. The timetable says whether it should be `stuck`.
pub spec fn Prospect.has_right_status(self, linked: Linked, today: Date) -> Bool {
  day = @settling.day
  was_due_sooner = any sooner: Date { today <= sooner < day and linked.sale.is_due_on(sooner) }
  match @status {
    :ready => day == today
    :on_track => day > today and not was_due_sooner
    :delayed => was_due_sooner
    :stuck => true
  }
}

// No sale is forecast to settle while it's a cent short, none is called stuck if it could settle,
// and none could settle sooner.
pub spec fn is_forecast(chain: [Linked], prospects: [Prospect], today: Date) -> Bool {
  prospects.size == chain.size
    and is_best(chain, timetable(prospects), today)
    and every at in 0..chain.size { prospects[at].has_right_status(chain[at], today) }
}

pub fn forecast(chain: [Linked], today: Date) -> List<Prospect> {
  claim is_forecast(chain, result, today)

  as_recorded = play_out(chain, today, stuck: [])
  stuck = groups.positions(as_recorded.map(it => it is none))
  at_best = if stuck.is_empty() { [] } else { play_out(chain, today, stuck) }
  prospects = List.filled_by(chain.size, at => {
    linked = chain[at]
    if as_recorded[at] is some(settling) {
      status = status_of(settling.day, linked.target(today), today)
      return Prospect { status, settling, shortfall: 0 }
    }

    settling = at_best[at] else panic("every sale settles once its shortfall is found")
    Prospect { status: :stuck, settling, shortfall: linked.shortfall(settling.day) }
  })

  prove timetable(prospects) == days_of(as_recorded)
  prospects
}

fn status_of(day: Date, target: Date, today: Date) -> Status {
  if day == today { :ready } else if day == target { :on_track } else { :delayed }
}

// Goes through the days, and settles whatever can settle on each. The buyers of the `stuck` sales
// find what's missing, except on a day when they'd gain by waiting for more of their own money.
fn play_out(chain: [Linked], today: Date, stuck: [Size]) -> List<Settling?> {
  claim result.size == chain.size
  claim if stuck.is_empty() { is_best(chain, days_of(result), today) }

  var settlings = List<Settling?>.filled(chain.size, none), turn: Size = 0
  var has_settled = List.filled(chain.size, false)
  points = turning_points(chain, today)
  with_funds = stuck.map(at => chain[at].shortfalls_with_funds())
  proof nothing_settles_at_first(chain, days_of(settlings), has_settled, points, today)
  for done, day in points {
    invariant if stuck.is_empty() {
      is_best_before(points.get(done), chain, days_of(settlings), has_settled, today)
    }

    spec earlier = days_of(settlings)
    spec had_settled = has_settled
    order = settling_on(day, chain, has_settled, today, stuck, with_funds)
    for number, group in order {
      invariant every other in 0..chain.size {
        is_new = members(order[..number], chain.size)[other]
        has_settled[other] == (had_settled[other] or is_new)
          and settlings[other]?.day == if is_new { some(day) } else { earlier[other] }
      }

      for count, at in group {
        invariant every other in 0..chain.size {
          is_new = members(order[..number], chain.size)[other]
            or group[..count].any(member => member == other)
          has_settled[other] == (had_settled[other] or is_new)
            and settlings[other]?.day == if is_new { some(day) } else { earlier[other] }
        }

        sources = chain[at].links.map(link => link.from)
        paid_by = sources.filter(from => has_settled[from] and not group.has(from))
        settlings[at] = Settling { day, turn, group, paid_by }
        has_settled[at] = true
      }

      turn += 1
    }

    proof {
      if stuck.is_empty() {
        one_more_day(
          chain,
          points,
          done,
          earlier,
          had_settled,
          members(order, chain.size),
          days_of(settlings),
          has_settled,
          today,
        )
      }
    }
  }

  settlings
}

// The groups that settle on `day`, in order. `with_funds` has a list for each of the `stuck` sales.
fn settling_on(
  day: Date,
  chain: [Linked],
  has_settled: [Bool],
  today: Date,
  stuck: [Size],
  with_funds: [List<Aud>],
) -> List<List<Size>> {
  require has_settled.size == chain.size
  proved require with_funds.size == stuck.size and every nth, at in stuck {
    at < chain.size and chain[at].are_shortfalls_with_funds(with_funds[nth])
  }

  claim if stuck.is_empty() {
    is_all_that_can_join(members(result, chain.size), has_settled, day, chain, today)
  }

  is_due =
    List.filled_by(chain.size, at => not has_settled[at] and chain[at].first_chance(today) <= day)
  needs = List.filled_by(chain.size, at => {
    linked = chain[at]
    var gap = linked.gap(day) - groups.proceeds_from(linked.links, has_settled)
    if is_due[at]
        and stuck.find(at) is some(nth)
        and not linked.gains_by_waiting(day, with_funds[nth]) {
      gap -= linked.shortfall(day)
    }

    Need { gap, links: linked.links }
  })

  prove not stuck.is_empty() or every at in 0..chain.size {
    identical(needs[at].links, chain[at].links)
      and needs[at].gap.units
        == chain[at].sale.cents_lacking(day)
          - (chain[at].received + arriving(chain[at].links, has_settled)).units
  }

  if stuck.is_empty() { return groups.in_order(needs, is_due) }
  groups.in_order_with_last(needs, is_due, last: stuck)
}

// The days on which a sale falls due or a fund becomes available. On any other day only interest
// changes, so nothing can settle that couldn't the day before.
fn turning_points(chain: [Linked], today: Date) -> List<Date> {
  claim are_turning_points(result, chain, today)

  var days = List<Date>()
  for done, linked in chain {
    invariant every at in 0..done { has_points_of(days, chain[at], today) }

    spec earlier = days
    first_chance = linked.first_chance(today)
    days.push(first_chance)
    for count, fund in linked.sale.funds {
      invariant every seen in linked.sale.funds[..count] {
        seen.available_on <= first_chance or days.has(seen.available_on)
      }

      if fund.available_on > first_chance { days.push(fund.available_on) }
    }

    prove every at in 0..done { has_points_of(days, chain[at], today) } by {
      more_points_do_too(earlier, days, chain[at], today)
    }
  }

  spec unsorted = days
  days.sort()
  days.dedup()
  prove every day in unsorted { days.has(day) }

  days
}
