// Proves what a representative's view of a sale can depend on. Every reply that has a sale is made
// by `views.sale_view`. Nothing here runs.
import error
import time { Date }
import server/http { SignedIn }
import ./access
import ./sale { Sale }
import ./state { State }
import ./views { SaleView }

// Apart from the forecast, someone who isn't an agent gets the same view or the same refusal from
// any two states that differ only in what they may not see.
pub fn view_keeps_secrets(
  one: State,
  other: State,
  caller: SignedIn<Text>,
  id: Str,
  today: Date,
) -> ProofOnly<Bool> fails nothing {
  claim result

  (first, second) = (answer(one, caller, id, today), answer(other, caller, id, today))
  spec alike = caller.role == 0 and look_alike(one, other, caller.id, id)

  // The refusals and the promised funds go first. The last line compares it all.
  prove if alike and (first is :refused(_) or second is :refused(_)) { identical(first, second) }
  proof {
    if alike and first is :shown(view) and second is :shown(twin) {
      prove identical(view.promised_funds, twin.promised_funds)
    }
  }

  proof_only(not alike or identical(first, second))
}

// This doesn't ask access.stet, or a mistake there would change the rule along with the code. It
// says nothing of any other sale, apart from what's promised to the member's own buyer.
spec fn look_alike(one: State, other: State, member: Str, id: Str) -> Bool {
  if not identical(one.representatives, other.representatives) { return false }
  side = one.representatives.row((id, member))?.side else return true
  sale = one.sales.row(id) else return false
  twin = other.sales.row(id) else return false

  // A new field won't compile until it's said here who may see it.
  Sale {
    contract,
    deposits,
    funds,
    proceeds,
    extensions,
    offer,
    outcome,
    notices,
    terminated_for,
  } = sale

  identical(
    (contract, deposits, extensions, offer, outcome, notices, terminated_for),
    (
      twin.contract,
      twin.deposits,
      twin.extensions,
      twin.offer,
      twin.outcome,
      twin.notices,
      twin.terminated_for,
    ),
  )
    and proceeds.credit == twin.proceeds.credit
    and match side {
      :buyer => identical(funds, twin.funds) and one.promises_to(id) == other.promises_to(id)
      :vendor => identical(proceeds, twin.proceeds)
    }
}

type Answer = shown(SaleView) | refused(error.Error)

// Both sides are meant to see the forecast, which is worked out from the whole chain's money.
fn answer(state: State, caller: SignedIn<Text>, id: Str, today: Date) -> Answer {
  var view = views.sale_view(state, access.viewer_for(caller), id, today) catch refusal {
    return :refused(refusal)
  }

  view.outlook = none
  if edit view.extension_offer is some(offer) { offer.would_endanger = [] }
  :shown(view)
}
