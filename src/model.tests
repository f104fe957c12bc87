// A slow model of an agency, from the words of SPEC.md and NOTES.md. It shares no code with the
// program. Money is in cents, a day is a number, and a sale is known by its position.

pub data Dated { cents: Int, day: Int }
pub type Ending = open | settled(Int) | terminated

// `rate` is in thousandths of a percent, and `promises` has an amount for every sale, which may be
// 0.
pub data Entry {
  price: Int,
  deposit: Int,
  rate: Int,
  due: Int,
  promises: List<Int>,
  is_extended: Bool = false,
  payments: List<Dated> = [],
  funds: List<Dated> = [],
  net: Int = 0,
  ending: Ending = :open,
}

fn total_by(amounts: [Dated], day: Int) -> Int {
  amounts.sum(it => if it.day <= day { it.cents } else { 0 })
}

pub fn Entry.interest(self, day: Int) -> Int {
  var unpaid = 0
  for night in @due..day { unpaid += @price - total_by(@payments, night) }
  (unpaid * @rate + 18_250_000) / 36_500_000
}

pub data Model { today: Int, sales: List<Entry> }

pub fn Model.all(self) -> List<Int> { List.filled_by(@sales.size, at => at) }

pub fn Model.is_open(self, at: Int) -> Bool { @sales[at].ending is :open }

pub fn Model.open(self) -> List<Int> { @all().filter(at => @is_open(at)) }

pub fn Model.pays(self, from: Int, to: Int) -> Bool { @sales[from].promises[to] > 0 }

pub fn Model.is_spent(self, from: Int, to: Int) -> Bool {
  @sales[from].ending is :settled(sold) and @sales[to].ending is :settled(bought) and sold <= bought
}

// What a sale is missing on `day`, if it settles together with these others.
pub fn Model.lacks(self, at: Int, day: Int, together: [Int]) -> Int {
  sale = @sales[at]
  var money = total_by(sale.payments, day) + total_by(sale.funds, day)
  for from, source in @sales {
    if together.has(from) or (source.ending is :settled(on) and on <= day) {
      money += source.promises[at]
    }
  }

  sale.price + sale.interest(day) - money
}

pub fn Model.can_settle(self, set: [Int], day: Int) -> Bool {
  set.all(at => @is_open(at) and @sales[at].due <= day)
    and set.all(at => @sales[at].payments.all(it => it.day <= day) and @lacks(at, day, set) <= 0)
}

pub fn Model.settle(edit self, set: [Int], day: Int) {
  for at in set { @sales[at].ending = :settled(day) }
}

// Every set of these sales but the empty one.
pub fn sets_of(sales: [Int]) -> List<List<Int>> {
  var sets = List<List<Int>>()
  for at in sales {
    sets += sets.map(set => set + [at])
    sets.push([at])
  }

  sets
}
