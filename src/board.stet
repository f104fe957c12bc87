// The agents' view of many sales at once: which can settle, which must settle together and which
// are stuck.
import json { Json }
import time { Date }
import ./forecast { Status }
import ./money { Aud }
import ./outlook { Outlook, Survey }
import ./readiness
import ./state { State }
import ./views { NoticeDayView, Owed, ServedNoticeView }

// Each list in `settle_today` is one settlement, and they can be recorded in that order. The sales
// of each status are in the order of their settlement dates.
pub data Board is Json {
  today: Date,
  settle_today: List<List<Text>> = [],
  must_settle_together: List<List<Text>> = [],
  endangered: List<Text> = [],
  at_risk: List<Text> = [],
  ready: List<Row> = [],
  on_track: List<Row> = [],
  delayed: List<Row> = [],
  stuck: List<Row> = [],
}

pub data Row {
  id: Text,
  address: Text,
  settlement_date: Date,
  deposit_owing: Aud,
  owed: Owed,
  default_notices: List<NoticeDayView>,
  served_notices: List<ServedNoticeView>,
  outlook: Outlook,
}

// Whether each row is listed under its status, and that's the stored sale's.
spec fn Board.is_true_of(self, state: State) -> Bool {
  @are_true(@ready, :ready, state)
    and @are_true(@on_track, :on_track, state)
    and @are_true(@delayed, :delayed, state)
    and @are_true(@stuck, :stuck, state)
}

spec fn Board.are_true(self, rows: [Row], status: Status, state: State) -> Bool {
  every row in rows {
    row.outlook.status == status and readiness.is_true(row.outlook, state, row.id, @today)
  }
}

spec fn Board.lists(self, id: Str) -> Bool {
  has_row(@ready, id) or has_row(@on_track, id) or has_row(@delayed, id) or has_row(@stuck, id)
}

spec fn has_row(rows: [Row], id: Str) -> Bool { rows.any(row => row.id == id) }

pub fn agency_board(state: State, today: Date) -> Board {
  claim result.today == today and result.is_true_of(state)
  claim every id: Text {
    if state.has_open(id) { result.lists(id) }
  }

  var board = Board { today }, seen = Set<Text>()
  open = state.open_sales()
  for done, id in open {
    invariant every other: Text {
      if seen.has(other) { board.lists(other) }
    }

    invariant every earlier in open[..done] { seen.has(earlier) }

    if seen.has(id) { continue }
    chain = state.chain(id)
    seen.extend(chain.map(linked => linked.id))
    board.add(Survey(chain, today))
  }

  board.sorted()
}

pub fn chain_board(state: State, id: Str, late_until: Date?, today: Date) -> Board {
  claim result.today == today
  claim if late_until is none { result.is_true_of(state) }

  var board = Board { today }, chain = state.chain(id)
  if late_until is some(day) {
    for edit linked in chain {
      if linked.id == id { linked.late_until = day }
    }
  }

  board.add(Survey(chain, today))
  board.sorted()
}

fn Board.add(edit self, survey: Survey) {
  claim @today == old @today
  claim every id: Text {
    @lists(id) == ((old self).lists(id) or survey.chain.any(linked => linked.id == id))
  }

  claim every state: State {
    if survey.today == @today and state.is_chain(survey.chain) and (old self).is_true_of(state) {
      @is_true_of(state)
    }
  }

  for at, linked in survey.chain {
    row = Row {
      id: linked.id,
      address: linked.sale.contract.address,
      settlement_date: linked.sale.due(),
      deposit_owing: linked.sale.deposit_owing(),
      owed: views.owed(linked.sale, @today),
      default_notices: views.notice_days(linked.sale, @today),
      served_notices: views.served_notices(linked.sale, @today),
      outlook: survey.outlook(at),
    }

    if not row.outlook.endangered_by.is_empty() { @endangered.push(row.id) }
    if not row.outlook.at_risk_from.is_empty() { @at_risk.push(row.id) }
    match row.outlook.status {
      :ready => @ready.push(row)
      :on_track => @on_track.push(row)
      :delayed => @delayed.push(row)
      :stuck => @stuck.push(row)
    }
  }

  for prospect in survey.prospects.sorted_by(it => it.settling.turn) {
    // A stuck sale's group may have one that can settle later without it.
    group = survey.ids(prospect.settling.group.filter(at => {
      (survey.prospects[at].status is :stuck) == (prospect.status is :stuck)
    }))

    if prospect.status is :ready { @settle_today.push_unique(group) }
    if group.size > 1 { @must_settle_together.push_unique(group) }
  }
}

fn Board.sorted(take self) -> Board {
  claim result.today == old @today
  claim every id: Text { result.lists(id) == (old self).lists(id) }
  claim every state: State {
    if (old self).is_true_of(state) { result.is_true_of(state) }
  }

  var board = self
  board.ready.sort_by(row => row.settlement_date)
  board.on_track.sort_by(row => row.settlement_date)
  board.delayed.sort_by(row => row.settlement_date)
  board.stuck.sort_by(row => row.settlement_date)
  board
}
