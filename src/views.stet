// What callers are shown of a sale. These have their own types, so that a field added to a stored
// row isn't sent by accident.
import json { Json }
import ./access { Viewer }
import ./contract { Contract }
import ./sale { Side }
import ./state { State }

pub data SaleView { id: Text, contract: Contract, representatives: List<RepresentativeView> }
pub SaleView is Json

pub data RepresentativeView { name: Text, side: Side }

pub fn sale_view(state: State, viewer: Viewer, id: Str) -> SaleView {
  sale = access.sale(state, viewer, id, :see)
  representatives = state.representatives.all().under(id).values()
  SaleView {
    id,
    contract: sale.contract,
    representatives: representatives.map(it => RepresentativeView { name: it.name, side: it.side }),
  }
}
