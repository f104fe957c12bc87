// What a sale will leave its vendor, and which purchases that money has been promised to.
import error
import server/store
import ./money { Amount, Aud, Payment }

// `net` is what's left of the price after the mortgage and the costs. It starts at 0, so nothing
// can be promised until someone has worked it out. `credit` is what the vendor allows the buyer at
// settlement, and still has to come out of `net`. `promises` is by the id of the sale that each
// pays for.
pub type Proceeds {
  pub readonly net: Amount = 0,
  pub readonly promises: Map<Text, Payment> = Map(),
  pub readonly credit: Amount = 0,
}
  // The same money is never promised twice, or both promised and credited.
  claim @promises.values().sum() <= max(0, @net - @credit)

pub Proceeds is store.Row
pub Proceeds is Equal

pub fn Proceeds.none_yet() -> Proceeds { Proceeds {} }

// A credit can be more than `net`, since many vendors never record theirs.
fn left_of(net: Amount, credit: Amount) -> Aud { max(0, net - credit) }

pub fn Proceeds.unpromised(self) -> Aud {
  claim result == max(0, @net - @credit - @promises.values().sum())

  left_of(@net, @credit) - @promises.values().sum()
}

pub fn Proceeds.set_net(edit self, net: Amount) {
  claim succeeds == (max(0, net - @credit) >= (old @promises).values().sum())

  @check_promises_fit(net, @credit)
  @net = net
}

pub fn Proceeds.set_credit(edit self, credit: Amount) {
  @check_promises_fit(@net, credit)
  @credit = credit
}

fn Proceeds.check_promises_fit(self, net: Amount, credit: Amount) {
  if left_of(net, credit) < @promises.values().sum() {
    fail error.conflict("that would leave less than has been promised", code: "already_promised")
  }
}

// Replaces any earlier promise to the same sale.
pub fn Proceeds.promise(edit self, to: Str, amount: Payment) {
  // Money that's free can always be promised, and a promise leaves the others alone.
  claim succeeds == (amount <= (old self).unpromised() + (old self).promised_to(to))
  claim if succeeds { @promised_to(to) == amount }
  claim every other: Text {
    if fails or other != to { @promised_to(other) == (old self).promised_to(other) }
  }

  if amount > @unpromised() + @promised_to(to) {
    fail error.conflict("that's more than is left of the proceeds", code: "already_promised")
  }

  @promises[to] = amount
}

pub fn Proceeds.withdraw(edit self, to: Str) { _ = error.found(@promises.swap_remove(to)) }

pub fn Proceeds.promised_to(self, to: Str) -> Amount { @promises.get(to) else 0 }
