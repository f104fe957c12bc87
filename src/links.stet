// The changes and questions that involve more than one sale.
part of state

const max_promises = 20
const max_chain = 50

// The stored sales that have promised something to this one, found without the index.
spec fn State.promising(self, id: Str) -> [(Text, Sale)] {
  @sales.entries().filter(((_, source)) => source.proceeds.promises.has(id))
}

pub spec fn State.promises_to(self, id: Str) -> [(Text, Aud)] {
  @promising(id).map(((from, source)) => (from, promised(source, id)))
}

// The sales whose proceeds are promised to this one, with their ids.
pub fn State.sources_of(self, id: Str) -> List<(Text, Sale)> {
  claim identical(result, @promising(id)) by { index_misses_nothing(self, id, result) }

  @sales.all_with_key(it => it.pays_for, id).to_list()
}

pub fn State.promise(edit self, from: Str, to: Str, amount: Payment) {
  @sale(to).check_open()
  var source = @sale(from)
  source.promise(to, amount)
  promises_made = source.proceeds.promises.size
  @sales.put(from, source)
  if max(promises_made, @sales.count_by(it => it.pays_for, to)) > max_promises {
    fail error.conflict("a sale makes or gets at most {max_promises} promises", code: "too_many")
  }

  if @chain_ids(to).size > max_chain {
    fail error.conflict("a chain has at most {max_chain} open sales", code: "too_many")
  }
}

pub fn State.withdraw_promise(edit self, from: Str, to: Str) {
  var source = @sale(from)
  source.proceeds.withdraw(to)
  if @is_spent(source, to) {
    fail error.conflict("that money has been spent", code: "closed")
  }

  @sales.put(from, source)
}

// Whether the proceeds that `source` promised were there when the sale `to` settled. If it settled
// without them, as on a bridging loan, they're still free.
fn State.is_spent(self, source: Sale, to: Str) -> Bool {
  // Whatever counted toward a settlement is spent. The rule that keeps it so goes by this too.
  claim if @sales.row(to)?.outcome is some(:settled(day)) and not result {
    every from: Text { paid_by((from, source), to, day, together: []) == 0 }
  }

  @sales.get(to)?.outcome is some(:settled(day)) and source.has_settled_by(day)
}

fn State.has_settled(self, id: Str) -> Bool { @sales.get(id)?.outcome is some(:settled(_)) }

// What's promised to this sale by those that had settled by `day`, and by those in `together`.
spec fn State.received_by(self, id: Str, day: Date, together: [Text]) -> Aud {
  @sales.entries().sum(row => paid_by(row, id, day, together))
}

spec fn paid_by(row: (Text, Sale), to: Str, day: Date, together: [Text]) -> Aud {
  (from, source) = row
  counts = (source.outcome is :settled(on) and on <= day) or together.has(from)
  if counts { promised(source, to) } else { 0 }
}

spec fn promised(source: Sale, to: Str) -> Aud { source.proceeds.promises.get(to) else 0 }

spec fn State.is_covered(self, id: Str, day: Date, together: [Text]) -> Bool {
  @sales.row(id) is some(sale) and sale.cents_lacking(day) <= @received_by(id, day, together).units
}

// Whether these sales can settle at one moment on `day`: each is open, due and covered to the cent.
pub spec fn State.can_settle(self, ids: [Text], day: Date) -> Bool {
  every id in ids { @can_settle_with(id, ids, day) }
}

pub spec fn State.can_settle_with(self, id: Str, together: [Text], day: Date) -> Bool {
  @sales.row(id) is some(sale)
    and sale.outcome is :open
    and sale.is_due_on(day)
    and @is_covered(id, day, together)
}

pub spec fn State.has_no_settlement_after(self, day: Date) -> Bool {
  every (_, sale) in @sales.entries() {
    if sale.outcome is :settled(on) { on <= day }
  }
}

// Whether the buyer's funds, with the proceeds of the sales that had settled by `day`, cover what's
// owed on that day.
fn State.is_paid_for(self, id: Str, day: Date) -> Bool {
  claim result == @is_covered(id, day, together: [])

  received = @sources_of(id).sum(((_, source)) => {
    if source.has_settled_by(day) { source.proceeds.promised_to(id) } else { 0 }
  })

  proof only_sources_pay(self, id, day, [])
  prove received == @promising(id).sum(row => paid_by(row, id, day, []))
  @sale(id).gap(day) <= received
}

// Whether these sales were open and due, and have settled on `day`, and no other has changed.
spec fn State.has_just_settled(self, ids: [Text], day: Date, before: State) -> Bool {
  every id: Text {
    if ids.has(id) {
      before.sales.row(id) is some(was)
        and was.outcome is :open
        and was.is_due_on(day)
        and identical(@sales.row(id), some(Sale { ..was, outcome: :settled(day), offer: none }))
    } else {
      identical(@sales.row(id), before.sales.row(id))
    }
  }
}

// Settles these sales at one moment, so that each may be paid for with the others' proceeds. If it
// fails, the change has to be abandoned.
pub fn State.settle(edit self, ids: [Text], day: Date, today: Date) {
  // A sale that came up again would be refused as one that had ended before.
  proved require ids.all_distinct(id => id)

  // Sales that can settle are never refused. Each is then paid for, and no other sale changes.
  claim succeeds == (day <= today and (old self).can_settle(ids, day))
  claim if succeeds {
    every id in ids { @is_covered(id, day, together: []) }
  }

  claim if succeeds { @has_just_settled(ids, day, old self) }

  if day > today {
    fail error.conflict("a settlement is recorded once it has happened", code: "in_the_future")
  }

  for at, id in ids {
    invariant @has_just_settled(ids[..at], day, old self)

    var sale = @sale(id)
    if not sale.is_open() {
      fail about(at, error.conflict("the sale has ended", code: "closed"))
    }

    if day < sale.first_day_to_settle() {
      fail about(at, error.conflict("it's before the sale can settle", code: "not_due"))
    }

    sale.end(:settled(day))
    @sales.put(id, sale)
  }

  prove every id in ids {
    @is_covered(id, day, []) == (old self).is_covered(id, day, ids)
  } by {
    settling_brings_their_proceeds(old self, self, ids, id, day)
  }

  if ids.find_where(id => not @is_paid_for(id, day)) is some(at) {
    fail about(at, error.conflict("the funds don't cover what's owed", code: "not_covered"))
  }
}

// Tells the caller which of the sales that they listed was refused.
fn about(at: Int, take refusal: error.Error) -> error.Error {
  error.with_field(refusal, "sales[{at}]")
}
