import ./samples { Sketch, date_of, fund, linked, sketched_chain, today }

fn summary(chain: [Linked]) -> List<(Status, Date, Aud)> {
  forecast(chain, today()).map(it => (it.status, it.settling.day, it.shortfall))
}

test "a sale is ready when its funds cover the balance to the cent" {
  expect summary([linked(due: 3, funds: 730_000)]) == [(:ready, date_of(3), 0)]
  expect summary([linked(due: 3, funds: 729_999.99)]) == [(:stuck, date_of(3), 0.01)]
  expect summary([linked(due: 4, funds: 730_000)]) == [(:on_track, date_of(4), 0)]
  expect summary([linked(due: 2, funds: 730_000)]) == [(:stuck, date_of(3), 200)]
}

test "a late loan delays the next sale, and its interest leaves the one after that short" {
  chain = [
    linked(due: 10, funds: 740_000, available: 15),
    linked(due: 10, funds: 231_000, from: [0]),
    linked(due: 10, funds: 230_000, from: [1]),
  ]

  expect summary(chain)
    == [(:delayed, date_of(15), 0), (:delayed, date_of(15), 0), (:stuck, date_of(15), 1_000)]
}

test "a circle settles on the last of its dates" {
  chain = [linked(due: 10, funds: 230_000, from: [1]), linked(due: 8, funds: 230_400, from: [0])]
  expect summary(chain) == [(:on_track, date_of(10), 0), (:delayed, date_of(10), 0)]
  expect forecast(chain, today())[0].settling.group == [0, 1]
}

test "a circle that's stuck still has to settle together, and only one buyer is short" {
  chain = [linked(due: 10, funds: 230_000, from: [1]), linked(due: 10, funds: 1, from: [0])]
  expect summary(chain) == [(:stuck, date_of(10), 0), (:stuck, date_of(10), 229_999)]
  expect forecast(chain, today())[0].settling.group == [0, 1]
}

test "a loan that's centuries away doesn't stop a sale that can do without it" {
  var covered = linked(due: 10, funds: 730_000)
  covered.sale.funds.push(fund(1, 300_000))
  expect summary([covered]) == [(:on_track, date_of(10), 0)]
}

test "a stuck sale doesn't wait for a fund that's worth less than the interest" {
  var chain = [linked(due: 10, funds: 729_000), linked(due: 10, funds: 230_000, from: [0])]
  expect summary(chain) == [(:stuck, date_of(10), 1_000), (:stuck, date_of(10), 0)]
  chain[0].sale.funds.push(fund(1, 375))
  expect summary(chain) == [(:stuck, date_of(10), 1_000), (:stuck, date_of(10), 0)]
}

test "a stuck sale waits for a promise, even one that's worth less than the interest" {
  var chain = [linked(due: 110, funds: 730_000), linked(due: 10, funds: 710_000)]
  chain[1].links.push(Link { from: 0, amount: 5_000 })
  expect summary(chain) == [(:on_track, date_of(110), 0), (:stuck, date_of(110), 35_000)]
}

test "in a circle, one buyer's wait can make the other's fund worth waiting for" {
  var chain = [
    linked(due: 10, funds: 210_000, from: [1]),
    linked(due: 10, funds: 210_000, from: [0]),
  ]
  chain[1].sale.funds.push(fund(17_000, 100))
  expect summary(chain) == [(:stuck, date_of(10), 20_000), (:stuck, date_of(10), 20_000)]

  // The first would gain by waiting until the 20th, and from then the second gains by waiting too.
  chain[0].sale.funds.push(fund(5_000, 20))
  expect summary(chain) == [(:stuck, date_of(100), 33_000), (:stuck, date_of(100), 21_000)]
}

// A slow model, from the spec's words. On each day, it tries every set of sales until none can
// settle.
fn settlement_days(sketches: [Sketch; 4]) -> List<Date?> {
  var days = List<Date?>.filled(4, none), settled = 0
  for day in 3..=12 {
    for _ in 0..4 {
      for set in 1..16 {
        members = [0, 1, 2, 3].filter(at => (set & (1 << at)) != 0)
        if (set & settled) != 0
            or not members.all(at => can_pay(sketches, at, day, set | settled)) {
          continue
        }

        settled += set
        for at in members { days[at] = date_of(day) }
      }
    }
  }

  days
}

fn can_pay(sketches: [Sketch; 4], at: Int, day: Int, settled: Int) -> Bool {
  sketch = sketches[at]
  var money = sketch.savings(at) + if sketch.loan_day <= day { 100_000 } else { 0 }
  for from in sketch.sources(at) {
    if (settled & (1 << from)) != 0 { money += 100_000 }
  }

  day >= sketch.due and money >= Aud(730_000 + 200 * (day - sketch.due))
}

test "the forecast agrees with trying every set of sales on every day" (sketches: [Sketch; 4]) {
  days = forecast(sketched_chain(sketches), today())
    .map(it => if it.status is :stuck { none } else { some(it.settling.day) })
  expect days == settlement_days(sketches)
}

test "finding the shortfalls frees every stuck sale" (sketches: [Sketch; 4]) {
  var chain = sketched_chain(sketches)
  prospects = forecast(chain, today())
  for at, prospect in prospects { chain[at].received += prospect.shortfall }
  for at, freed in forecast(chain, today()) {
    expect freed.status is not :stuck and freed.settling.day <= prospects[at].settling.day
  }
}
