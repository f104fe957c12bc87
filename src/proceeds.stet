// What a sale will leave its vendor, and which purchases that money has been promised to.
import error
import server/store
import ./money { Amount, Aud, Payment }

// `net` is what's left of the price after the mortgage and the costs. It starts at 0, so nothing
// can be promised until someone has worked it out. `promises` is by the id of the sale that each
// pays for.
pub type Proceeds {
  pub readonly net: Amount = 0,
  pub readonly promises: Map<Text, Payment> = Map(),
}
  // The same money is never promised twice.
  claim @promises.values().sum() <= @net

pub Proceeds is store.Row
pub Proceeds is Equal

pub fn Proceeds.none_yet() -> Proceeds { Proceeds {} }

pub fn Proceeds.unpromised(self) -> Aud { @net - @promises.values().sum() }

pub fn Proceeds.set_net(edit self, net: Amount) {
  claim succeeds == (net >= (old @promises).values().sum())

  if net < @net - @unpromised() {
    fail error.conflict("more than that has been promised", code: "already_promised")
  }

  @net = net
}

// Replaces any earlier promise to the same sale.
pub fn Proceeds.promise(edit self, to: Str, amount: Payment) {
  // Money that's free can always be promised, and a promise leaves the others alone.
  claim succeeds == (amount <= (old self).unpromised() + (old self).promised_to(to))
  claim if succeeds { @promised_to(to) == amount }
  claim every other: Text {
    if fails or other != to { @promised_to(other) == (old self).promised_to(other) }
  }

  if amount > @unpromised() + @promised_to(to) {
    fail error.conflict("that's more than is left of the proceeds", code: "already_promised")
  }

  @promises[to] = amount
}

pub fn Proceeds.withdraw(edit self, to: Str) { _ = error.found(@promises.swap_remove(to)) }

pub fn Proceeds.promised_to(self, to: Str) -> Amount { @promises.get(to) else 0 }
