// The forecast for one open sale, as callers see it. It names other sales only by their ids, since
// the caller may have no part in them.
import json { Json }
import time { Date }
import ./contract { Day }
import ./forecast { Linked, Prospect, Status }
import ./holdups { Cause }
import ./money { Aud }
import ./sale { Extension }

// For a stuck sale, `earliest_date` is when it could settle if the shortfalls were found.
// `interest` and `shortfall` are as of that date. `endangered_by` and `endangers` are the hold-ups
// that come from an extension. They're worked out each time, so they end when the danger does.
pub data Outlook {
  status: Status,
  earliest_date: Date,
  interest: Aud,
  shortfall: Aud,
  settles_with: List<Text>,
  settles_after: List<Text>,
  held_up_by: List<Cause>,
  holds_up: List<Text>,
  endangered_by: List<Text>,
  endangers: List<Text>,
}

pub Outlook is Json

// A chain and its forecast.
pub type Survey {
  pub readonly chain: List<Linked>,
  pub readonly prospects: List<Prospect>,
  causes: List<List<Cause>>,
}

pub fn Survey.new(take chain: List<Linked>, today: Date) -> Survey {
  prospects = forecast.forecast(chain, today)
  causes = List.filled_by(chain.size, at => holdups.causes(chain, prospects, at, today))
  Survey { chain, prospects, causes }
}

pub fn Survey.position(self, id: Str) -> Size {
  @chain.find_where(linked => linked.id == id) else panic("an open sale is in its own chain")
}

pub fn Survey.ids(self, positions: [Size]) -> List<Text> { positions.map(at => @chain[at].id) }

pub fn Survey.outlook(self, at: Size) -> Outlook {
  Prospect { status, settling, shortfall } = @prospects[at]
  Outlook {
    status,
    earliest_date: settling.day,
    interest: @chain[at].sale.interest(settling.day),
    shortfall,
    settles_with: @ids(settling.group.filter(other => other != at)),
    settles_after: @ids(@paid_by_earlier(at)),
    held_up_by: @causes[at],
    holds_up: @others_with_cause(at, _ => true),
    endangered_by: @causes[at].filter_map(cause => {
      if cause.reason is :extended and cause.sale != @chain[at].id { cause.sale } else { none }
    }),
    endangers: @endangered_by_extension_of(at),
  }
}

// The open sales that go before this one and pay toward it, if it can't do without promises.
fn Survey.paid_by_earlier(self, at: Size) -> List<Size> {
  settling = @prospects[at].settling
  if @chain[at].gap(settling.day) <= 0 { return [] }
  @chain[at].links.map(link => link.from).filter(from => {
    not settling.group.has(from) and @prospects[from].settling.day <= settling.day
  })
}

// The ids of the other sales that this one holds up, for a reason that `counts`.
fn Survey.others_with_cause(self, at: Size, counts: fn(holdups.Reason) -> Bool) -> List<Text> {
  var ids = List<Text>()
  for other, causes in @causes {
    if other != at and causes.any(cause => cause.sale == @chain[at].id and counts(cause.reason)) {
      ids.push(@chain[other].id)
    }
  }

  ids
}

fn Survey.endangered_by_extension_of(self, at: Size) -> List<Text> {
  @others_with_cause(at, reason => reason is :extended)
}

// The sales that would be flagged if this one were extended to `date`.
pub fn Survey.would_endanger(self, at: Size, date: Day, today: Date) -> List<Text> {
  var chain = copy @chain
  chain[at].sale.extensions.push(Extension { settlement_date: date, agreed_on: today })
  Survey(chain, today).endangered_by_extension_of(at)
}
