import server/scenarios { day, wait }
import ./contract { Day }
import ./history
import ./sale { Offer, Sale, Side }
import ./samples { Sketch, date_of, fund, sketched_chain, today }
import ./scene { Office, add_fund, agree_to, on_day, open_office, settle, terminate, with_server }

test "a sale's outlook follows its funds and the sale that pays for it" with scenarios {
  with_server(() => {
    office = open_office()
    sold = office.sale("1 Ash St", due: 1)
    bought = office.sale("2 Birch St", due: 1, funds: 230_000)
    office.link(sold, bought, 500_000)
    expect office.outlook(sold).text_at("status") == "stuck"
    expect office.outlook(sold).json_at("shortfall") == "730000.00"
    expect office.outlook(bought).text_at("status") == "stuck"
    expect office.outlook(bought).json_at("shortfall") == "0.00"

    _ = add_fund(office.buyers, sold, 730_000)
    expect office.outlook(bought).text_at("status") == "on_track"
    wait(day)
    expect office.outlook(bought).text_at("status") == "ready"
    expect office.outlook(bought).text_at("settles_after.0") == sold

    expect settle(office.agent, [sold]).status() == 200
    expect office.outlook(bought).text_at("status") == "ready"
    expect office.outlook(bought).int_at("settles_after.size") == 0
    wait(day)
    expect office.outlook(bought).json_at("shortfall") == "200.00"
  })
}

test "two homes that pay for each other are shown to settle together" with scenarios {
  with_server(() => {
    office = open_office()
    (ash, birch) =
      (office.sale("1 Ash St", funds: 230_000), office.sale("2 Birch St", funds: 230_000))
    office.link(ash, birch, 500_000)
    office.link(birch, ash, 500_000)
    expect office.outlook(ash).text_at("status") == "on_track"
    expect office.outlook(ash).text_at("settles_with.0") == birch
    expect office.outlook(birch).text_at("settles_with.0") == ash
  })
}

test "a sale that can do without a stuck one isn't told to settle after it" with scenarios {
  with_server(() => {
    office = open_office()
    (funded, stuck) = (office.sale("1 Ash St", funds: 730_000), office.sale("2 Birch St"))
    bought = office.sale("3 Cedar St", funds: 230_000)
    for from in [funded, stuck] { office.link(from, bought, 500_000) }
    expect office.outlook(bought).text_at("status") == "on_track"
    expect office.outlook(bought).json_at("settles_after") == json.encode([funded])

    // Without the other's proceeds, it does wait for the stuck sale.
    _ = terminate(office.agent, funded)
    expect office.outlook(bought).json_at("settles_after") == json.encode([stuck])
  })
}

test "a stuck sale is told to settle after a delayed one that pays for it" with scenarios {
  with_server(() => {
    office = open_office()
    short = office.sale("1 Ash St", funds: 700_000)
    (delayed, last) =
      (office.sale("2 Birch St", funds: 230_000), office.sale("3 Cedar St", funds: 230_000))
    _ = add_fund(office.buyers, delayed, 510_000, on: 19)
    office.link(short, delayed, 500_000)
    office.link(delayed, last, 500_000)
    expect office.outlook(delayed).text_at("earliest_date") == on_day(19)

    // Once Ash's shortfall is found, Birch doesn't have to wait for its loan.
    expect office.outlook(last).text_at("earliest_date") == on_day(9)
    expect office.outlook(last).json_at("settles_after") == json.encode([delayed])
  })
}

test "two sales aren't each told to settle after the other" with scenarios {
  with_server(() => {
    office = open_office()
    first = office.sale("1 Ash St", funds: 730_000)
    (second, third) =
      (office.sale("2 Birch St", funds: 230_000), office.sale("3 Cedar St", funds: 230_000))
    for (from, to) in [(first, second), (second, third), (third, second)] {
      office.link(from, to, 500_000)
    }

    expect office.outlook(second).json_at("settles_after") == json.encode([first])
    expect office.outlook(third).json_at("settles_after") == json.encode([second])
  })
}

test "an owner who swaps homes needs only what they're short, if the other can then settle"
    with scenarios {
  // Birch's day and funds, and then what Ash and Birch need.
  cases: List<(Int, Aud, Text, Text)> = [
    (9, 230_000, "5000.00", "500000.00"),
    (9, 229_000, "505000.00", "501000.00"),
    (7, 230_400, "5000.00", "499600.00"),
    (7, 230_399.99, "505000.00", "499600.01"),
  ]

  (birch_due, birch_funds, ash_needs, birch_needs) = each(cases)
  with_server(() => {
    office = open_office()
    ash = office.sale("1 Ash St", funds: 225_000)
    birch = office.sale("2 Birch St", birch_due, birch_funds)
    office.link(ash, birch, 500_000)
    office.link(birch, ash, 500_000)
    expect office.outlook(ash).json_at("needed_to_be_on_time") == ash_needs
    expect office.outlook(birch).json_at("needed_to_be_on_time") == birch_needs
  })
}

test "what a sale needs counts the proceeds of a whole circle, unless a buyer in it is late"
    with scenarios {
  with_server(() => {
    office = open_office()
    ash = office.sale("1 Ash St", funds: 200_000)
    birch = office.sale("2 Birch St", funds: 235_000)
    cedar = office.sale("3 Cedar St", funds: 235_000)
    _ = add_fund(office.buyers, ash, 35_000, on: 12)
    for (from, to) in [(ash, birch), (birch, cedar), (cedar, ash)] {
      office.link(from, to, 500_000)
    }

    for (id, needed) in [(ash, "30000.00"), (birch, "495000.00"), (cedar, "495000.00")] {
      expect office.outlook(id).text_at("status") == "delayed"
      expect office.outlook(id).json_at("needed_to_be_on_time") == needed
    }

    for (late, until, needed) in [
      (birch, 9, "30000.00"),
      (birch, 10, "530000.00"),
      (ash, 9, "30000.00"),
      (ash, 10, "null"),
    ] {
      board = office.agent.get("/sales/{late}/chain?late_until={on_day(until)}")
      expect board.text_at("delayed.0.id") == ash
      expect board.json_at("delayed.0.outlook.needed_to_be_on_time") == needed
    }

    _ = add_fund(office.buyers, ash, 29_999.99)
    expect office.agent.get("/board").int_at("on_track.size") == 0
    _ = add_fund(office.buyers, ash, 0.01)
    expect office.agent.get("/board").int_at("on_track.size") == 3
  })
}

test "one late buyer is shown to hold up the sales down the chain" with scenarios {
  with_server(() => {
    office = open_office()
    late = office.sale("1 Ash St", funds: 700_000)
    (next, last) =
      (office.sale("2 Birch St", funds: 230_000), office.sale("3 Cedar St", funds: 230_000))
    office.link(late, next, 500_000)
    office.link(next, last, 500_000)
    expect office.outlook(late).json_at("holds_up") == json.encode([next, last])
    expect office.outlook(last).int_at("held_up_by.size") == 1
    expect office.outlook(last).text_at("held_up_by.0.sale") == late

    _ = terminate(office.agent, late)
    expect office.outlook(next).json_at("shortfall") == "500000.00"
    expect office.outlook(last).text_at("held_up_by.1.reason") == "terminated"
  })
}

// Ash's buyer has `funds` today, and Birch's has only what's `promised` from Ash.
fn dependent_pair(
  office: Office,
  funds: Aud = 710_000,
  promised: Aud = 730_000,
  ash_due: Int = 10,
  birch_due: Int = 10,
) -> (Text, Text) {
  ash = office.sale("1 Ash St", ash_due, funds)
  birch = office.sale("2 Birch St", birch_due)
  office.link(ash, birch, promised)
  (ash, birch)
}

fn expect_stuck(office: Office, id: Str, until: Int, interest: Aud, shortfall: Aud) {
  outlook = json.decode<Outlook>(office.outlook(id).body)
  expect (outlook.status, outlook.earliest_date, outlook.interest, outlook.shortfall)
    == (:stuck, date_of(until), interest, shortfall)
}

test "a small late fund doesn't raise a shortfall, or make the next buyer short" with scenarios {
  with_server(() => {
    office = open_office()
    (ash, birch) = dependent_pair(office)
    _ = add_fund(office.buyers, ash, 5_000, on: 100)
    expect_stuck(office, ash, until: 10, interest: 0, shortfall: 20_000)
    expect_stuck(office, birch, until: 10, interest: 0, shortfall: 0)
    expect office.outlook(birch).json_at("held_up_by")
      == json.encode([Cause { sale: ash, reason: :short }])
  })
}

test "a stuck sale waits for the first day that leaves its buyer the least to find" with scenarios {
  // Ash's later funds with their days, and then the day that's shown and Ash's shortfall.
  cases: List<(List<(Aud, Int)>, Int, Aud)> = [
    ([(5_000, 20), (5_000, 100)], 20, 17_000),
    ([(1, 40), (15_000, 41)], 41, 11_199),
    ([(15_000, 41), (1, 40)], 41, 11_199),
    ([(5_000, 35)], 10, 20_000),
    ([(5_000.01, 35)], 35, 19_999.99),
    ([(5_000, 20), (5_000, 45)], 20, 17_000),
  ]

  (funds, until, shortfall) = each(cases)
  with_server(() => {
    office = open_office()
    (ash, birch) = dependent_pair(office)
    for (amount, number) in funds { _ = add_fund(office.buyers, ash, amount, on: number) }
    interest = Aud(200 * (until - 10))
    expect_stuck(office, ash, until, interest, shortfall)
    expect_stuck(office, birch, until, interest, shortfall: interest)
  })
}

test "a fund is worth waiting for if a promise makes the sale late anyway" with scenarios {
  cases: List<(Int, Int, Aud, Aud)> = [(10, 10, 0, 30_000), (40, 50, 8_000, 33_000)]
  (ash_due, until, interest, shortfall) = each(cases)
  with_server(() => {
    office = open_office()
    (_, birch) = dependent_pair(office, funds: 730_000, promised: 700_000, ash_due: ash_due)
    _ = add_fund(office.buyers, birch, 5_000, on: 50)
    expect_stuck(office, birch, until, interest, shortfall)
  })
}

test "an extension that only makes a fund worth waiting for flags no stuck sale" with scenarios {
  with_server(() => {
    office = open_office()
    (ash, birch) = dependent_pair(office, birch_due: 20)
    _ = add_fund(office.buyers, ash, 5_000, on: 40)
    expect_stuck(office, ash, until: 10, interest: 0, shortfall: 20_000)
    expect_stuck(office, birch, until: 20, interest: 0, shortfall: 0)

    for side in [office.buyers, office.vendors] { _ = agree_to(side, ash, due: 20) }
    expect_stuck(office, ash, until: 40, interest: 4_000, shortfall: 19_000)
    expect_stuck(office, birch, until: 40, interest: 4_000, shortfall: 4_000)
    expect office.outlook(birch).int_at("endangered_by.size") == 0

    for side in [office.buyers, office.vendors] { _ = agree_to(side, ash, due: 21) }
    expect office.outlook(birch).json_at("endangered_by") == json.encode([ash])
  })
}

test "a buyer who is supposed to be late isn't told that some amount would help" with scenarios {
  with_server(() => {
    office = open_office()
    (ash, birch) = dependent_pair(office, funds: 740_000)
    late = office.agent.get("/sales/{ash}/chain?late_until={on_day(15)}")
    expect late.text_at("delayed.0.id") == ash and late.text_at("stuck.0.id") == birch
    expect late.json_at("delayed.0.outlook.needed_to_be_on_time") == "null"
    expect late.json_at("stuck.0.outlook.needed_to_be_on_time") == "730000.00"

    on_time = office.agent.get("/sales/{ash}/chain?late_until={on_day(10)}")
    for row in 0..2 {
      expect on_time.json_at("on_track.{row}.outlook.needed_to_be_on_time") == "0.00"
    }

    // Once its date has passed, a sale that settles today is as much on time as it can be.
    wait(day * 15)
    overdue = office.agent.get("/sales/{ash}/chain?late_until={on_day(15)}")
    expect overdue.json_at("ready.0.outlook.needed_to_be_on_time") == "0.00"
  })
}

fn Outlook.is_worse_than(self, was: Outlook) -> Bool {
  if was.status is :stuck {
    @status is :stuck and (@shortfall > was.shortfall or @earliest_date > was.earliest_date)
  } else {
    @status is :stuck or @earliest_date > was.earliest_date
  }
}

test "through any history, a stuck buyer who records more money is never shown more to find" (
  seed: u32,
) {
  history.play(seed, agency => {
    for buyer in agency.model.open() {
      var richer = copy agency
      richer.add_late_fund(buyer)
      before = Survey(agency.state.chain("{buyer}"), agency.today())
      after = Survey(richer.state.chain("{buyer}"), agency.today())
      own = before.position("{buyer}")
      (was, now) = (before.outlook(own), after.outlook(own))
      if was.status is not :stuck { continue }
      if now.earliest_date <= was.earliest_date {
        for at in 0..before.chain.size {
          expect not after.outlook(at).is_worse_than(before.outlook(at))
        }
      } else if now.status is :stuck and not agency.model.is_in_circle(buyer) {
        // In a circle, the wait can make a promise later still. README.md has that rule.
        expect now.shortfall < was.shortfall
      }
    }
  })
}

type ExtraDays = Int where 1 <= it <= 8

// A date that's some days after the sketched one, or today if that has passed.
fn later_date(sketch: Sketch, extra: ExtraDays) -> Day { max(date_of(sketch.due + extra), today()) }

// The chain with one sale extended. This doesn't call `Sale.extend`, as `would_endanger` does.
fn with_extension(take chain: List<Linked>, at: Size, settlement_date: Day) -> List<Linked> {
  chain[at].sale.extensions.push(Extension { settlement_date, agreed_on: today() })
  chain
}

test "every sale that an extension leaves worse off is flagged" (
  sketches: [Sketch; 4],
  extra: ExtraDays,
) {
  before = Survey(sketched_chain(sketches), today())
  for extended in 0..4 {
    date = later_date(sketches[extended], extra)
    after = Survey(with_extension(before.chain, extended, date), today())
    expect before.would_endanger(extended, date) == after.outlook(extended).endangers
    for at in 0..4 {
      (was, now) = (before.outlook(at), after.outlook(at))
      if now.is_worse_than(was) and at != extended { expect now.endangered_by == ["{extended}"] }
      if now.status is :ready | :on_track { expect now.endangered_by.is_empty() }
    }
  }
}

// Extending the sale at `own` flags each other sale that it leaves worse off. One that was already
// stuck needn't be flagged if all that hurts it is a fund that's now worth waiting for.
fn expect_flags(before: Survey, after: Survey, own: Size) {
  var chain = copy after.chain
  for at, prospect in before.prospects {
    if prospect.status is :stuck {
      chain[at].sale.funds.retain(it => it.available_on <= prospect.settling.day)
    }
  }

  without_new_waits = Survey(chain, after.today)
  for at in 0..before.chain.size {
    (was, now) = (before.outlook(at), after.outlook(at))
    if at != own and now.is_worse_than(was) {
      expect now.endangered_by.has(after.chain[own].id)
        or (was.status is :stuck and not without_new_waits.outlook(at).is_worse_than(was))
    }
  }
}

type InterestDays = Int where 1 <= it <= 8

// Each buyer also has a fund on day 9, which is worth some days of interest.
test "with small late funds, an extension still flags each sale that it hurts" (
  sketches: [Sketch; 4],
  worth: [InterestDays; 4],
  extra: ExtraDays,
) {
  var chain = sketched_chain(sketches)
  for at, days in worth { chain[at].sale.funds.push(fund(Aud(200 * days), 9)) }
  for own in 0..4 {
    extended = with_extension(chain, own, later_date(sketches[own], extra))
    expect_flags(Survey(chain, today()), Survey(extended, today()), own)
  }
}

fn agree_on(edit sale: Sale, settlement_date: Day, today: Date) {
  sale.offer = none
  for side in Side.all {
    sale.agree_to(Offer { side, by: side.name, settlement_date }, today, offer => offer.by)
  }
}

test "through any history, an extension flags each sale that it hurts, as its offer said" (
  seed: u32,
  extra: ExtraDays,
) {
  history.play(seed, agency => {
    for extended in agency.model.open() {
      id = "{extended}"
      date = date_of(max(agency.model.sales[extended].due + extra, agency.model.today))
      var state = copy agency.state
      expect state.sales.update(id, sale => agree_on(edit sale, date, agency.today()))

      before = Survey(agency.state.chain(id), agency.today())
      after = Survey(state.chain(id), agency.today())
      own = before.position(id)
      expect before.would_endanger(own, date) == after.outlook(own).endangers
      expect_flags(before, after, own)
    }
  })
}

type Delay = Int where 0 <= it <= 4

// What happens to a sketched chain. Each sale is extended by some days, or by none, and the buyer
// of the first is supposed to be some days late, as with `late_until`.
data Delays { extended_by: [Delay; 4], late_by: Delay }

fn delayed_chain(sketches: [Sketch; 4], delays: Delays) -> List<Linked> {
  var chain = sketched_chain(sketches)
  for at, days in delays.extended_by {
    if days > 0 {
      chain = with_extension(chain, at, date_of(sketches[at].due + days))
    }
  }

  if delays.late_by > 0 {
    chain[0].late_until = chain[0].sale.due().plus_days(delays.late_by)
  }

  chain
}

// A slow model, from the rule's words. The days run from before the first date to after the last.
test "on every day, a sale is flagged just if it waits on one extended past a sale it pays for" (
  sketches: [Sketch; 4],
  delays: Delays,
) {
  sales = [0, 1, 2, 3]
  due = sales.map(at => sketches[at].due + delays.extended_by[at])
  dangers = sales.filter(from => {
    delays.extended_by[from] > 0
      and sales.any(to => sketches[to].sources(to).has(from) and due[from] > due[to])
  })

  for date in 0..=17 {
    survey = Survey(delayed_chain(sketches, delays), date_of(date))
    outlooks = sales.map(at => survey.outlook(at))
    var waits_on = sales.map(at => sketches[at].sources(at).filter(from => {
      outlooks[at].status is :delayed | :stuck
        and (outlooks[from].status is :stuck
          or outlooks[from].earliest_date > date_of(max(date, due[at])))
    }))

    for between in sales {
      for at in sales {
        if waits_on[at].has(between) { waits_on[at] = waits_on[at] + waits_on[between] }
      }
    }

    for at in sales {
      for from in sales {
        is_endangered = from != at and waits_on[at].has(from) and dangers.has(from)
        expect outlooks[at].endangered_by.has("{from}") == is_endangered
        expect outlooks[from].endangers.has("{at}") == is_endangered
      }
    }
  }
}

fn is_on_time_with(take chain: List<Linked>, at: Size, extra: Aud) -> Bool {
  if extra > 0 { chain[at].sale.funds.push(fund(extra, 0)) }
  forecast.forecast(chain, today())[at].status is :ready | :on_track
}

test "with what it needs a sale is on time, and with a cent less it isn't" (
  sketches: [Sketch; 4],
  delays: Delays,
) {
  for chain in [sketched_chain(sketches), delayed_chain(sketches, delays)] {
    survey = Survey(chain, today())
    for at, linked in chain {
      outlook = survey.outlook(at)
      expect (outlook.needed_to_be_on_time == 0) == (outlook.status is :ready | :on_track)

      // There's no figure only for a buyer who is supposed to be late, whom no amount would help.
      needed = outlook.needed_to_be_on_time else {
        expect linked.late_until is not none
        expect not is_on_time_with(chain, at, linked.sale.contract.price * 2)
        continue
      }

      expect needed >= 0 and is_on_time_with(chain, at, needed)
      if needed > 0 { expect not is_on_time_with(chain, at, needed - 0.01) }

      // The money does as well if it's the proceeds of a sale that has settled.
      var paid = copy chain
      paid[at].received += needed
      expect Survey(paid, today()).outlook(at).status is :ready | :on_track
    }
  }
}
