// When each sale in a chain will settle, if every one settles as soon as its recorded money allows.
import json { Json }
import time { Date }
import ./groups { Link, Need }
import ./money { Aud }
import ./sale { Sale }

// An open sale in a chain, which is a list of all the open sales that promises join to each other.
// `received` is the proceeds of sales that have settled, and `links` those that are still to come.
// `lost` has the ids of the terminated sales that had promised it some. `late_until` is for
// asking what would happen if its buyer couldn't settle before then.
pub data Linked {
  id: Text,
  sale: Sale,
  received: Aud,
  links: List<Link>,
  lost: List<Text> = [],
  late_until: Date? = none,
}

// The day on which it ought to settle. Once its date has passed, that's today.
pub fn Linked.target(self, today: Date) -> Date { max(today, @sale.first_day_to_settle()) }

pub fn Linked.first_chance(self, today: Date) -> Date {
  max(@target(today), @late_until else today)
}

// How much it needs from its links to settle on `day`.
pub fn Linked.gap(self, day: Date) -> Aud { @sale.gap(day) - @received }

fn Linked.promised(self) -> Aud { @links.sum(link => link.amount) }

// What would be missing on `day` even if every promise to it were kept.
pub fn Linked.shortfall(self, day: Date) -> Aud { max(0, @gap(day) - @promised()) }

// - `ready`: it can settle today.
// - `on_track`: it can settle on its date, which is still to come.
// - `delayed`: it can settle, but not today or on its date.
// - `stuck`: it can never settle on what's recorded.
pub type Status = ready | on_track | delayed | stuck
pub Status is Json

// Sales that settle at one moment. `turn` is its place among all of the chain's groups.
pub data Settling { day: Date, turn: Size, group: List<Size> }

// For a sale that's stuck, `settling` is how it would settle if every stuck buyer in the chain
// found their `shortfall`. That includes the interest up to then.
pub data Prospect { status: Status, settling: Settling, shortfall: Aud }

pub fn Prospect.is_on_time(self) -> Bool { @status is :ready | :on_track }

pub fn Prospect.settles_by(self, day: Date) -> Bool {
  @status is not :stuck and @settling.day <= day
}

pub fn forecast(chain: [Linked], today: Date) -> List<Prospect> {
  as_recorded = play_out(chain, today, finds_shortfalls: false)
  at_best = if as_recorded.has(none) { play_out(chain, today, finds_shortfalls: true) } else { [] }
  List.filled_by(chain.size, at => {
    linked = chain[at]
    if as_recorded[at] is some(settling) {
      status = status_of(settling.day, linked.target(today), today)
      return Prospect { status, settling, shortfall: 0 }
    }

    settling = at_best[at] else panic("every sale settles once its shortfall is found")
    Prospect { status: :stuck, settling, shortfall: linked.shortfall(settling.day) }
  })
}

fn status_of(day: Date, target: Date, today: Date) -> Status {
  if day == today { :ready } else if day == target { :on_track } else { :delayed }
}

// Goes through the days, and settles whatever can settle on each. With `finds_shortfalls`, a buyer
// finds what's missing once all of their recorded money has come.
fn play_out(chain: [Linked], today: Date, finds_shortfalls: Bool) -> List<Settling?> {
  var settlings = List<Settling?>.filled(chain.size, none), turn: Size = 0
  var has_settled = List.filled(chain.size, false)
  for day in turning_points(chain, today) {
    is_due =
      List.filled_by(chain.size, at => not has_settled[at] and chain[at].first_chance(today) <= day)
    needs = List.filled_by(chain.size, at => {
      linked = chain[at]
      var gap = linked.gap(day) - groups.proceeds_from(linked.links, has_settled)
      if finds_shortfalls and linked.sale.funds.all(fund => fund.available_on <= day) {
        gap -= linked.shortfall(day)
      }

      Need { gap, links: linked.links }
    })

    for group in groups.in_order(needs, is_due) {
      for at in group {
        settlings[at] = Settling { day, turn, group }
        has_settled[at] = true
      }

      turn += 1
    }
  }

  settlings
}

// The days on which a sale falls due or a fund becomes available. On any other day only interest
// changes, so nothing can settle that couldn't the day before.
fn turning_points(chain: [Linked], today: Date) -> List<Date> {
  var days = List<Date>()
  for linked in chain {
    first_chance = linked.first_chance(today)
    days.push(first_chance)
    for fund in linked.sale.funds {
      if fund.available_on > first_chance { days.push(fund.available_on) }
    }
  }

  days.sort()
  days.dedup()
  days
}
