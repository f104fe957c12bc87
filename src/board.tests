// Compares the board with the slow model, through generated histories. routes/board.tests reads
// boards from the server.
import random
import ./history { Agency, ids_of }
import ./holdups
import ./model { Model, sets_of }
import ./sale { NoticeStatus }
import ./samples { Sketch, date_of, sketched_chain }

fn Agency.board(self) -> Board { agency_board(@state, @today()) }

fn position(id: Str) -> Int {
  id.to_int() else panic("a generated sale's id is its position")
}

fn positions(ids: [Text]) -> List<Int> { ids.map(id => position(id)) }

// Each row's outlook, with its sale's position.
fn Board.outlooks(self) -> List<(Int, Outlook)> {
  (@ready + @on_track + @delayed + @stuck).map(row => (position(row.id), row.outlook))
}

fn Board.expect_forecast_of(self, model: Model) {
  (days, at_best) = (model.forecast(), model.forecast(finds_shortfalls: true))
  for (at, outlook) in @outlooks() {
    expected: Status = match days[at] {
      none => :stuck
      some(on) if on == model.today => :ready
      some(on) if on == model.sales[at].due => :on_track
      some(_) => :delayed
    }

    on = days[at] else at_best[at] else panic("every sale settles once its shortfall is found")
    expect outlook.status == expected and outlook.earliest_date == date_of(on)
    expect outlook.interest.units == model.sales[at].interest(on)
    expect outlook.shortfall.units == model.shortfall(at, on)
  }
}

test "through any history, the board agrees with trying every set on every day" (seed: u32) {
  history.play(seed, agency => {
    board = agency.board()
    expect board.outlooks().map(((at, _)) => at).sorted() == agency.model.open()
    board.expect_forecast_of(agency.model)
  })
}

// Every generated contract has its deposit due on day 0.
test "through any history, each row has what's owed today and the right default notices" (
  seed: u32,
) {
  history.play(seed, agency => {
    (board, today) = (agency.board(), agency.model.today)
    for row in board.ready + board.on_track + board.delayed + board.stuck {
      sale = agency.model.sales[position(row.id)]
      paid = sale.payments.sum(it => it.cents)
      expect row.settlement_date == date_of(sale.due)
        and row.deposit_owing.units == sale.deposit - paid
      expect row.owed == Owed {
        on: date_of(today),
        balance: Aud.units(sale.price - paid),
        days_late: max(0, today - sale.due),
        interest: Aud.units(sale.interest(today)),
        costs: Aud.units(sale.costs()),
        credit: Aud.units(sale.credit),
        total: Aud.units(sale.price - paid + sale.interest(today) + sale.costs() - sale.credit),
      }

      var notices = List<NoticeDayView>()
      if paid < sale.deposit {
        from = sale.grace_days + 1
        notices.push(NoticeDayView {
          ground: :deposit,
          from: date_of(from),
          may_be_issued: today >= from,
        })
      }

      from = sale.due + sale.grace_days + 1
      notices.push(NoticeDayView {
        ground: :settlement,
        from: date_of(from),
        may_be_issued: today >= from,
      })

      expect row.default_notices == notices
    }
  })
}

test "through any history, today's order can be followed, and can't be split or added to" (
  seed: u32,
) {
  history.play(seed, agency => {
    var state = copy agency.state, model = copy agency.model
    board = agency.board()
    for ids in board.settle_today {
      group = positions(ids)
      expect sets_of(group).filter(part => model.can_settle(part, model.today)) == [group]
      expect board.must_settle_together.has(ids) == (ids.size > 1)
      for row in board.ready.filter(row => ids.has(row.id)) {
        expect row.outlook.settles_with == ids.filter(id => id != row.id)
      }

      expect state.settle(ids, agency.today(), agency.today()) succeeds
      model.settle(group, model.today)
    }

    expect not sets_of(model.open()).any(set => model.can_settle(set, model.today))
  })
}

// This follows the outlooks alone, as a representative would, on days to come as well as today.
test "through any history, the sales that one settles with and after are enough to pay for it" (
  seed: u32,
) {
  history.play(seed, agency => {
    (model, board, days) = (agency.model, agency.board(), agency.model.forecast())
    for (at, outlook) in board.outlooks() {
      on = days[at] else continue
      (partners, earlier) = (positions(outlook.settles_with), positions(outlook.settles_after))
      expect model.lacks(at, on, together: partners + earlier) <= 0
      expect partners.all(other => other != at and days[other] == on)
      expect earlier.all(other => model.pays(other, at) and days[other] is some(it) and it <= on)
      expect not earlier.any(other => partners.has(other))
      if model.lacks(at, on, together: []) <= 0 {
        expect earlier.is_empty() and partners.is_empty()
      }

      if not partners.is_empty() {
        expect board.must_settle_together.has(ids_of((partners + [at]).sorted()))
      }
    }
  })
}

test "through any history, a stuck sale needs just its shortfall and the sales that it's told of" (
  seed: u32,
) {
  history.play(seed, agency => {
    model = agency.model
    for row in agency.board().stuck {
      (at, outlook) = (position(row.id), row.outlook)
      (partners, earlier) = (positions(outlook.settles_with), positions(outlook.settles_after))
      on = time.days_between(date_of(0), outlook.earliest_date)
      expect model.lacks(at, on, together: partners + earlier) <= outlook.shortfall.units
      expect earlier.all(other => model.pays(other, at) and not partners.has(other))
    }
  })
}

fn Board.expect_groups_to_agree(self) {
  (rows, on_time) = (@ready + @on_track + @delayed + @stuck, @ready + @on_track)
  stuck = @stuck.map(row => row.id)
  for row in rows {
    // A sale is in one group at most, which has its own partners, and never holds back a sale that
    // can settle for one that can't.
    partners = row.outlook.settles_with.filter(id => stuck.has(id) == stuck.has(row.id))
    expect @must_settle_together.filter(group => group.has(row.id))
      == if partners.is_empty() { [] } else { [(partners + [row.id]).sorted()] }

    // A sale that's on time goes ahead as its own row says, whatever anyone else finds.
    if stuck.has(row.id) {
      expect not on_time.any(other => row.outlook.settles_with.has(other.id))
    }
  }
}

test "through any history, the groups that must settle together agree with each sale's row" (
  seed: u32,
) {
  history.play(seed, agency => agency.board().expect_groups_to_agree())
}

// These chains have more circles than a history's, and so more choices of partner.
test "in any chain, the groups that must settle together agree with each sale's row" (
  sketches: [Sketch; 4],
) {
  var board = Board { today: samples.today() }
  board.add(Survey(sketched_chain(sketches), board.today))
  board.expect_groups_to_agree()
}

test "through any history, sales that wait for those that they settle after don't wait forever" (
  seed: u32,
) {
  history.play(seed, agency => {
    var waiting = agency.board().outlooks().filter(((_, outlook)) => outlook.status is not :stuck)
    var gone = List<Int>()
    while not waiting.is_empty() {
      can_go = waiting.filter_map(((at, outlook)) => {
        if positions(outlook.settles_after).all(other => gone.has(other)) { at } else { none }
      })

      for (at, outlook) in waiting {
        group = positions(outlook.settles_with) + [at]
        if group.all(member => can_go.has(member)) { gone.push(at) }
      }

      expect waiting.any(((at, _)) => gone.has(at))
      waiting.retain(((at, _)) => not gone.has(at))
    }
  })
}

fn Board.expect_needs_of(self, model: Model) {
  outlooks = @outlooks()
  var freed = copy model
  for (at, outlook) in outlooks {
    freed = freed.with_extra(at, outlook.shortfall.units)
    expect (outlook.needed_to_be_on_time is none) == model.is_supposed_late(at)
    needed = outlook.needed_to_be_on_time?.units else continue
    expect needed >= 0 and model.with_extra(at, needed).forecast()[at] == model.target(at)
    if needed > 0 {
      expect model.with_extra(at, needed - 1).forecast()[at] != model.target(at)
    }
  }

  days = freed.forecast()
  for (at, outlook) in outlooks {
    expect days[at] is some(on) and date_of(on) <= outlook.earliest_date
  }
}

test "through any history, the money that buyers are told to find is what they need" (seed: u32) {
  history.play(seed, agency => agency.board().expect_needs_of(agency.model))
}

fn Board.expect_causes_of(self, model: Model) {
  outlooks = @outlooks()
  short = outlooks.filter(((_, outlook)) => outlook.shortfall > 0).map(((at, _)) => at)
  causes = model.causes(short)
  for (at, outlook) in outlooks {
    others = model.open().filter(other => other != at)
    shown = outlook.held_up_by.map(it => (position(it.sale), Text(it.reason.name)))
    expect shown.sorted() == causes[at].keys().sorted()
    expect shown.is_empty() == (outlook.status is :ready | :on_track)
    expect outlook.holds_up == ids_of(others.filter(other => causes[other].any(it => it.0 == at)))
    expect outlook.endangers == ids_of(others.filter(other => causes[other].has((at, "extended"))))
    expect outlook.endangered_by.sorted()
      == ids_of(others.filter(other => causes[at].has((other, "extended"))))
  }

  flagged = outlooks.filter(((_, outlook)) => not outlook.endangered_by.is_empty())
  expect @endangered.sorted() == ids_of(flagged.map(((at, _)) => at).sorted())
}

test "through any history, a late sale is told just the causes of what it waits on" (seed: u32) {
  history.play(seed, agency => agency.board().expect_causes_of(agency.model))
}

fn Board.expect_risks_of(self, model: Model) {
  (outlooks, risks) = (@outlooks(), model.risks())
  for (at, outlook) in outlooks { expect outlook.at_risk_from.sorted() == ids_of(risks[at]) }
  flagged = outlooks.map(((at, _)) => at).filter(at => not risks[at].is_empty())
  expect @at_risk.sorted() == ids_of(flagged.sorted())
}

test "through any history, a sale is told just the sales that put it at risk" (seed: u32) {
  history.play(seed, agency => agency.board().expect_risks_of(agency.model))
}

// The day that's supposed may have passed, or be before the sale is due.
test "through any history, a chain's board agrees with the model, however late one buyer is" (
  seed: u32,
) {
  var rng = random.new(seed)
  history.play(seed, agency => {
    late = rng.choice(agency.model.open()) else return
    until = if rng.chance(0.8) { some(agency.model.today + rng.between(-1, 7)) } else { none }
    board = chain_board(agency.state, "{late}", until.map(on => date_of(on)), agency.today())
    var model = copy agency.model
    model.sales[late].late_until = until else 0

    expect board.outlooks().map(((at, _)) => at).sorted() == model.chain(late)
    board.expect_forecast_of(model)
    board.expect_needs_of(model)
    board.expect_causes_of(model)
    board.expect_risks_of(model)
  })
}

// The tests above would pass on histories in which nothing much happens.
test "generated histories often reach each kind of trouble" {
  var seen = Map<Text, Int>()
  for seed in 0..1_000 {
    history.play(u32(seed), agency => {
      (model, board) = (agency.model, agency.board())
      if board.settle_today.any(group => group.size > 1) { seen.increment("together today") }
      for (at, outlook) in board.outlooks() {
        seen.increment(outlook.status.name)
        for cause in outlook.held_up_by { seen.increment(cause.reason.name) }
        for from in positions(outlook.at_risk_from).filter(from => from != at) {
          seen.increment(if model.pays(from, at) { "at risk" } else { "at risk from afar" })
        }

        for notice in model.sales[at].notices { seen.increment(notice.status(model.today)) }
        if outlook.status is :stuck {
          for fund in model.sales[at].funds.filter(it => it.day > model.target(at)) {
            is_awaited = date_of(fund.day) <= outlook.earliest_date
            seen.increment(if is_awaited { "stuck until a fund" } else { "stuck before a fund" })
          }
        }

        if outlook.status is not :ready { continue }
        if model.sales[at].costs() > 0 { seen.increment("ready with costs") }
        if model.sales[at].credit > 0 { seen.increment("ready with a credit") }
        if outlook.interest > 0 { seen.increment("ready with interest") }
        if agency.state.sale("{at}").deposit_owing() > 0 { seen.increment("ready, deposit owing") }
        if model.all()
            .any(from => model.pays(from, at) and model.sales[from].ending is :settled(_)) {
          seen.increment("ready after a source")
        }
      }
    })
  }

  other_kinds: List<Text> = [
    "together today",
    "at risk",
    "at risk from afar",
    "stuck until a fund",
    "stuck before a fund",
    "ready with costs",
    "ready with a credit",
    "ready with interest",
    "ready, deposit owing",
    "ready after a source",
  ]

  kinds = Status.all.map(it => Text(it.name))
    + holdups.Reason.all.map(it => Text(it.name))
    + NoticeStatus.all.map(it => Text(it.name))
    + other_kinds
  expect seen.keys().sorted() == kinds.sorted()
  expect seen.filter((_, count) => count < 100).is_empty()
}
