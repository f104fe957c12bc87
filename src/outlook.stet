// The forecast for one open sale, as callers see it. It names other sales only by their ids, since
// the caller may have no part in them.
import json { Json }
import time { Date }
import ./contract { Day }
import ./forecast { Linked, Prospect, Status }
import ./groups { Need }
import ./holdups { Cause }
import ./money { Aud }
import ./risks
import ./sale { Extension }

// - `earliest_date`: for a stuck sale, when it could settle if the shortfalls were found.
//   `interest` and `shortfall` are as of that date.
// - `needed_to_be_on_time`: the least extra money, such as a bridging loan, that would let it
//   settle on its date, or today if that has passed. It counts the proceeds of the sales that could
//   then settle with it, and supposes that no other buyer finds more. It's none for a buyer whom
//   `late_until` makes late, since no amount would help.
// - `endangered_by` and `endangers`: the hold-ups that come from an extension. They're worked out
//   each time, so they end when the danger does.
// - `at_risk_from`: the sales that will miss a default notice, out of this one and those that pay
//   toward it, however indirectly.
pub data Outlook {
  status: Status,
  earliest_date: Date,
  interest: Aud,
  shortfall: Aud,
  needed_to_be_on_time: Aud?,
  settles_with: List<Text>,
  settles_after: List<Text>,
  held_up_by: List<Cause>,
  holds_up: List<Text>,
  endangered_by: List<Text>,
  endangers: List<Text>,
  at_risk_from: List<Text>,
}

pub Outlook is Json { writes_null = true }

// A chain and its forecast.
pub type Survey {
  pub readonly chain: List<Linked>,
  pub readonly prospects: List<Prospect>,
  causes: List<List<Cause>>,
  pub readonly today: Date,
}
  claim forecast.is_forecast(@chain, @prospects, @today)

pub fn Survey.new(take chain: List<Linked>, today: Date) -> Survey {
  claim identical(result.chain, old chain) and result.today == today

  prospects = forecast.forecast(chain, today)
  causes = List.filled_by(chain.size, at => holdups.causes(chain, prospects, at, today))
  Survey { chain, prospects, causes, today }
}

pub fn Survey.position(self, id: Str) -> Size {
  @chain.find_where(linked => linked.id == id) else panic("an open sale is in its own chain")
}

pub fn Survey.ids(self, positions: [Size]) -> List<Text> { positions.map(at => @chain[at].id) }

pub spec fn Survey.shows(self, at: Int, outlook: Outlook) -> Bool {
  @prospects.get(at) is some(it)
    and outlook.status == it.status
    and outlook.earliest_date == it.settling.day
    and risks.are_risks_to(at, outlook.at_risk_from, @chain, @prospects)
}

pub fn Survey.outlook(self, at: Size) -> Outlook {
  claim @shows(at, result)

  Prospect { status, settling, shortfall } = @prospects[at]
  needs_promises = @chain[at].gap(settling.day) > 0
  Outlook {
    status,
    earliest_date: settling.day,
    interest: @chain[at].sale.interest(settling.day),
    shortfall,
    needed_to_be_on_time: @needed_to_be_on_time(at),
    settles_with: @ids(settling.group.filter(other => other != at)),
    settles_after: if needs_promises { @ids(settling.paid_by) } else { [] },
    held_up_by: @causes[at],
    holds_up: @others_with_cause(at, _ => true),
    endangered_by: @causes[at].filter_map(cause => {
      if cause.reason is :extended and cause.sale != @chain[at].id { cause.sale } else { none }
    }),
    endangers: @endangered_by_extension_of(at),
    at_risk_from: risks.at_risk_from(@chain, @prospects, at),
  }
}

fn Survey.needed_to_be_on_time(self, at: Size) -> Aud? {
  if @chain[at].late_until is some(until) and until > max(@today, @chain[at].sale.due()) {
    return none
  }

  if @prospects[at].is_on_time() { return 0 }

  // This sale can't settle before its target, so more money changes nothing until that day. The
  // sales that settle by then need nothing more, whatever interest they would owe if they waited.
  target = @chain[at].target(@today)
  needs = List.filled_by(@chain.size, other => Need {
    gap: if @prospects[other].settles_by(target) { 0 } else { @chain[other].gap(target) },
    links: @chain[other].links,
  })

  is_due = @chain.map(linked => linked.first_chance(@today) <= target)
  groups.least_top_up(needs, is_due, at)
}

// The ids of the other sales that this one holds up, for a reason that `counts`.
fn Survey.others_with_cause(self, at: Size, counts: fn(holdups.Reason) -> Bool) -> List<Text> {
  var ids = List<Text>()
  for other, causes in @causes {
    if other != at and causes.any(cause => cause.sale == @chain[at].id and counts(cause.reason)) {
      ids.push(@chain[other].id)
    }
  }

  ids
}

fn Survey.endangered_by_extension_of(self, at: Size) -> List<Text> {
  @others_with_cause(at, reason => reason is :extended)
}

// The sales that would be flagged if this one were extended to `date`.
pub fn Survey.would_endanger(self, at: Size, date: Day) -> List<Text> {
  var chain = copy @chain
  chain[at].sale.extend(Extension { settlement_date: date, agreed_on: @today })
  Survey(chain, @today).endangered_by_extension_of(at)
}
