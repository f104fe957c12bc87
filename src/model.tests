// A slow model of an agency, from the words of SPEC.md, README.md and NOTES.md. It shares no code
// with the program. Money is in cents, a day is a number, and a sale is known by its position.

pub data Dated { cents: Int, day: Int }
pub type Ending = open | settled(Int) | terminated(Int)

// `ground` is "deposit" or "settlement", and `cents` is its costs.
pub data Served {
  ground: Text,
  day: Int,
  cents: Int,
  remedy_by: Int,
  is_remedied: Bool = false,
  is_withdrawn: Bool = false,
}

pub fn Served.stands(self) -> Bool { not @is_remedied and not @is_withdrawn }

pub fn Served.status(self, day: Int) -> Text {
  if @is_withdrawn { return "withdrawn" }
  if @is_remedied { return "remedied" }
  if day > @remedy_by { "expired" } else { "running" }
}

// `side` is "buyer" or "vendor".
pub data Offered { side: Text, day: Int }

// `rate` is in thousandths of a percent, and `promises` has an amount for every sale, which may be
// 0. The buyer is supposed to be unable to settle before `late_until`. Every deposit is due on
// day 0, and every contract has the same date.
pub data Entry {
  street_number: Int,
  price: Int,
  deposit: Int,
  rate: Int,
  due: Int,
  grace_days: Int,
  remedy_days: Int,
  promises: List<Int>,
  is_extended: Bool = false,
  offer: Offered? = none,
  payments: List<Dated> = [],
  funds: List<Dated> = [],
  notices: List<Served> = [],
  net: Int = 0,
  credit: Int = 0,
  ending: Ending = :open,
  late_until: Int = 0,
}

fn total_by(amounts: [Dated], day: Int) -> Int {
  amounts.sum(it => if it.day <= day { it.cents } else { 0 })
}

pub fn Entry.interest(self, day: Int) -> Int {
  var unpaid = 0
  for night in @due..day { unpaid += @price - total_by(@payments, night) }
  divisor = 365 * 100 * 1_000  // days in a year, percent, and thousandths
  (unpaid * @rate + divisor / 2) / divisor
}

pub fn Entry.deposit_owing(self) -> Int { @deposit - @payments.sum(it => it.cents) }

pub fn Entry.end_deposit_notices(edit self) {
  (deposit, payments) = (@deposit, copy @payments)
  for edit notice in @notices {
    if notice.ground != "deposit" { continue }
    if total_by(payments, notice.day - 1) == deposit { notice.is_withdrawn = true }
    if payments.sum(it => it.cents) == deposit { notice.is_remedied = true }
  }
}

pub fn Entry.costs(self) -> Int {
  @notices.sum(it => if it.is_withdrawn { 0 } else { it.cents })
}

// Whether nothing is promised that the sale won't leave its vendor.
pub fn Entry.can_keep_promises(self) -> Bool {
  @promises.all(cents => cents == 0) or @promises.sum() + @credit <= @net
}

pub fn Entry.unpromised(self) -> Int { max(0, @net - @promises.sum() - @credit) }

pub fn Entry.is_early(self, ground: Str, day: Int) -> Bool {
  day - (if ground == "deposit" { 0 } else { @due }) <= @grace_days
}

pub data Model { today: Int, sales: List<Entry> }

pub fn Model.all(self) -> List<Int> { List.filled_by(@sales.size, at => at) }

pub fn Model.is_open(self, at: Int) -> Bool { @sales[at].ending is :open }

pub fn Model.open(self) -> List<Int> { @all().filter(at => @is_open(at)) }

pub fn Model.pays(self, from: Int, to: Int) -> Bool { @sales[from].promises[to] > 0 }

pub fn Model.is_entered(self, street_number: Int) -> Bool {
  @sales.any(it => it.street_number == street_number and it.ending is not :terminated(_))
}

// The open sales that promises join to this one.
pub fn Model.chain(self, start: Int) -> List<Int> {
  var joined: List<Int> = [start]
  for _ in @sales {
    joined = @open().filter(at => joined.any(it => it == at or @pays(it, at) or @pays(at, it)))
  }

  joined
}

// Whether this sale's proceeds go toward one that pays for it, directly or through others.
pub fn Model.is_in_circle(self, start: Int) -> Bool {
  var paid = List<Int>()
  for _ in @sales {
    paid = @open().filter(at => @pays(start, at) or paid.any(it => @pays(it, at)))
  }

  paid.has(start)
}

pub fn Model.is_spent(self, from: Int, to: Int) -> Bool {
  @sales[from].ending is :settled(sold) and @sales[to].ending is :settled(bought) and sold <= bought
}

// What a sale is missing on `day`, if it settles together with these others.
pub fn Model.lacks(self, at: Int, day: Int, together: [Int]) -> Int {
  sale = @sales[at]
  var money = total_by(sale.payments, day) + total_by(sale.funds, day)
  for from, source in @sales {
    if together.has(from) or (source.ending is :settled(on) and on <= day) {
      money += source.promises[at]
    }
  }

  sale.price + sale.interest(day) + sale.costs() - sale.credit - money
}

pub fn Model.can_settle(self, set: [Int], day: Int) -> Bool {
  set.all(at => @is_open(at) and @sales[at].due <= day and @sales[at].late_until <= day)
    and set.all(at => @sales[at].payments.all(it => it.day <= day) and @lacks(at, day, set) <= 0)
    and set.all(at => @sales[at].notices.all(it => it.is_withdrawn or it.day <= day))
}

pub fn Model.settle(edit self, set: [Int], day: Int) {
  for at in set {
    @sales[at].ending = :settled(day)
    @sales[at].offer = none
    for edit notice in @sales[at].notices { notice.is_remedied = true }
  }
}

// Every set of these sales but the empty one.
pub fn sets_of(sales: [Int]) -> List<List<Int>> {
  var sets = List<List<Int>>()
  for at in sales {
    sets += sets.map(set => set + [at])
    sets.push([at])
  }

  sets
}

// ## The forecast

pub fn Model.shortfall(self, at: Int, day: Int) -> Int {
  max(0, @lacks(at, day, together: @open()))
}

// The day on which each open sale will settle, found by trying every set on every day. With
// `finds_shortfalls`, a buyer finds what no promise covers, on any day that no later one improves
// on.
pub fn Model.forecast(self, finds_shortfalls: Bool = false) -> List<Int?> {
  last_day = @sales
      .flat_map(sale => sale.funds.map(it => it.day) + [sale.due, sale.late_until])
      .max()
    else @today
  var future = copy self, days = List<Int?>.filled(@sales.size, none)
  for day in @today..=max(@today, last_day) + 1 {
    for at in future.open() {
      if not finds_shortfalls { break }
      future.sales[at].funds = @sales[at].funds
      cents = @shortfall(at, day)
      if every later in day..=last_day { @shortfall(at, later) >= cents } {
        future.sales[at].funds.push(Dated { cents, day })
      }
    }

    loop {
      set = sets_of(future.open()).first_where(it => future.can_settle(it, day)) else break
      future.settle(set, day)
      for at in set { days[at] = day }
    }
  }

  days
}

pub fn Model.target(self, at: Int) -> Int { max(@today, @sales[at].due) }

pub fn Model.is_supposed_late(self, at: Int) -> Bool { @sales[at].late_until > @target(at) }

pub fn Model.with_extra(self, at: Int, cents: Int) -> Model {
  var richer = copy self
  richer.sales[at].funds.push(Dated { cents, day: @today })
  richer
}

// For each sale, the sales at which its trouble starts, each with the name of the reason. `short`
// has the sales with a shortfall.
pub fn Model.causes(self, short: [Int]) -> List<Set<(Int, Text)>> {
  days = @forecast()
  late = @open().filter(at => days[at] != @target(at))
  var causes = @all().map(_ => Set<(Int, Text)>())

  // Each round passes the causes one link further down the chain.
  for _ in @sales {
    for at in late {
      var found = Set<(Int, Text)>()
      if short.has(at) {
        found.add((at, "short"))
      } else if @lacks(at, @target(at), @open()) > 0 or @is_supposed_late(at) {
        found.add((at, "funds_late"))
      }

      for from in @all().filter(other => @pays(other, at)) {
        if @sales[from].ending is :terminated(_) { found.add((from, "terminated")) }
        if not @is_open(from) or (days[from] is some(on) and on <= @target(at)) { continue }
        found.add_all(causes[from])
        if @is_extended_past_a_purchase(from) {
          found.add((from, "extended"))
        } else if @sales[from].due > @sales[at].due {
          found.add((from, "due_later"))
        }
      }

      causes[at] = found
    }
  }

  causes
}

fn Model.is_extended_past_a_purchase(self, from: Int) -> Bool {
  @sales[from].is_extended
    and @open().any(to => @pays(from, to) and @sales[from].due > @sales[to].due)
}

// For each sale, the sales that put it at risk.
pub fn Model.risks(self) -> List<List<Int>> {
  days = @forecast()
  var risks = @all().map(_ => List<Int>())
  for from in @open() {
    standing = @sales[from].notices.filter(it => it.stands())
    if not standing.any(
      it => days[from] is none or (days[from] is some(on) and on > it.remedy_by)
    ) {
      continue
    }

    var reached: List<Int> = [from]
    for _ in @sales {
      reached = @open().filter(at => reached.any(it => it == at or @pays(it, at)))
    }

    for at in reached { risks[at].push(from) }
  }

  risks
}
