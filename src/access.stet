// Who may see and do what. Handlers get a sale through these functions, and don't test the caller
// themselves.
import error
import server/http
import server/members { Member }
import server/saved_state { Tx }
import server/store
import ./contract { Day }
import ./sale { Offer, Sale, Side }
import ./state { State }

// Everyone signs up with the ordinary role, and a higher role includes the lower ones.
pub const ordinary_role = 0
pub const agent_role = 1
pub const principal_role = 2

pub fn is_agent(member: Member) -> Bool { member.role >= agent_role }

pub fn is_principal(member: Member) -> Bool { member.role >= principal_role }

// Who is asking.
pub check Viewer { id: Text, is_agent: Bool }

pub fn viewer_for(caller: http.SignedIn<Text>) -> Viewer {
  Viewer { id: caller.id, is_agent: caller.role >= agent_role }
}

pub fn agent_viewer(agent: http.Staff<Text>) -> Viewer { Viewer { id: agent.id, is_agent: true } }

// Who a change is for. Use this inside a change, so that a proof of the rules knows it too.
pub fn writer_for(tx: Tx) -> Viewer { Viewer { id: tx.user_id, is_agent: tx.role >= agent_role } }

// A route's caller has been checked already, but a proof of the rules only knows of this test.
pub fn check_agent(tx: Tx) {
  if not writer_for(tx).is_agent { fail error.forbidden() }
}

pub type Action = see | manage | see_funds | fund | see_proceeds | promise | credit | extend | serve

table may(is_agent: Bool, side: Side?, action: Action) -> Bool {
  true | _             | :see or :manage or :see_funds or :see_proceeds => true
  _    | some(:buyer)  | :see or :see_funds or :fund or :extend => true
  _    | some(:vendor) | :see or :see_proceeds or :promise or :credit or :extend or :serve => true
  _    | _             | _                                      => false
}

pub fn Viewer.may(self, state: State, id: Str, action: Action) -> Bool {
  may(@is_agent, state.side_of(id, @id), action)
}

// The caller's agreement to a new date, for the side that they act for.
pub fn offer(state: State, tx: Tx, id: Str, settlement_date: Day) -> Offer {
  Offer { side: error.found(state.side_of(id, tx.user_id)), by: tx.user_id, settlement_date }
}

// A sale that the viewer has no part in gets 404, as if it didn't exist.
pub fn sale(state: State, viewer: Viewer, id: Str, action: Action) -> Sale {
  if not viewer.may(state, id, :see) { fail error.not_found() }
  found = error.found(state.sales.get(id))
  if not viewer.may(state, id, action) {
    fail error.forbidden("your part in this sale doesn't allow that", code: "not_your_part")
  }

  found
}

// One page of the sales that the viewer may see, with their ids.
pub fn sales(state: State, viewer: Viewer, cursor: Str, limit: Int) -> store.Page<(Text, Sale)> {
  if viewer.is_agent {
    return state.sales.all().page<(Text, Sale)>(cursor, limit, (id, found) => (id, found))
  }

  appointments = state.representatives.all_with_key(it => it.member, viewer.id)
  appointments.page<(Text, Sale)>(cursor, limit, ((id, _), _) => (id, state.sale(id)))
}
