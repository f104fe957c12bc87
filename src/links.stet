// The changes and questions that involve more than one sale.
part of state

const max_promises = 20

// The sales whose proceeds are promised to this one, with their ids.
pub fn State.sources_of(self, id: Str) -> List<(Text, Sale)> {
  @sales.all_with_key(it => it.pays_for, id).to_list()
}

pub fn State.promise(edit self, from: Str, to: Str, amount: Payment) {
  var source = @sale(from)
  source.promise(to, amount)
  promises_made = source.proceeds.promises.size
  @sales.put(from, source)
  if max(promises_made, @sales.count_by(it => it.pays_for, to)) > max_promises {
    fail error.conflict("a sale makes or gets at most {max_promises} promises", code: "too_many")
  }
}

pub fn State.withdraw_promise(edit self, from: Str, to: Str) {
  var source = @sale(from)
  source.proceeds.withdraw(to)
  @sales.put(from, source)
}
