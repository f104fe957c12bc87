// The principal appoints agents, and agents appoint each sale's representatives. Both are named as
// they log in.
import error
import json { Json }
import server/http { Request, Response, Staff }
import server/members
import server/saved_state { Tx }
import server/verbs { Verbs }
import ../access { agent_role, ordinary_role, principal_role }
import ../sale { Side }
import ../state { database, Representative }
import ./changes { check_allowed, reply_with_sale }

const max_representatives = 20

pub fn add_routes(edit router: http.Router<Text>) {
  router.write("PUT /agents/:name", appoint_agent)
  router.write("DELETE /agents/:name", dismiss_agent)
  router.write("PUT /sales/:id/representatives/:name", appoint_representative)
  router.write("DELETE /sales/:id/representatives/:name", remove_representative)
}

type Principal = verbs.HasRole<Text, principal_role>

fn member_named(tx: Tx, name: Str) -> members.Member {
  tx.members.by_name(name) else fail error.not_found("nobody has signed up with that name")
}

// The member whom the principal is appointing or dismissing.
fn member_to_manage(tx: Tx, name: Str) -> members.Member {
  access.check_agent(tx)
  member = member_named(tx, name)
  if access.is_principal(member) {
    fail error.conflict("a principal's role can't be changed", code: "is_principal")
  }

  member
}

fn appoint_agent(principal: Principal, request: Request, name: Str) -> Response {
  database.write(request, principal.caller, (_, tx) => {
    member = member_to_manage(tx, name)
    if not access.is_agent(member) {
      members.set_role(edit tx, member.id, agent_role, members.allowed_by_app(), database)
    }

    http.empty(204)
  })
}

// Someone who isn't an agent keeps their appointments.
fn dismiss_agent(principal: Principal, request: Request, name: Str) -> Response {
  database.write(request, principal.caller, (state, tx) => {
    member = member_to_manage(tx, name)
    if access.is_agent(member) {
      members.set_role(edit tx, member.id, ordinary_role, members.allowed_by_app(), database)
      state.end_appointments(member.id)
      tx.withhold_stored_responses(member.id)
    }

    http.empty(204)
  })
}

data ActsFor is Json { side: Side }

fn appoint_representative(
  agent: Staff<Text>,
  request: Request,
  id: Str,
  name: Str,
  acts_for: ActsFor,
) -> Response {
  database.write(request, agent, (state, tx) => {
    check_allowed(state, tx, id, :manage)
    member = member_named(tx, name)
    if state.side_of(id, member.id) is some(side) and side != acts_for.side {
      fail error.conflict("they already act for the other side", code: "acts_for_other_side")
    }

    representative = Representative { name: member.name, side: acts_for.side }
    state.representatives.put((id, member.id), representative)
    if state.representatives.count_under(id) > max_representatives {
      fail error.conflict(
        "a sale has at most {max_representatives} representatives",
        code: "too_many",
      )
    }

    reply_with_sale(state, tx, id)
  })
}

fn remove_representative(agent: Staff<Text>, request: Request, id: Str, name: Str) -> Response {
  database.write(request, agent, (state, tx) => {
    check_allowed(state, tx, id, :manage)
    member = member_named(tx, name)
    _ = error.found(state.side_of(id, member.id))
    state.remove_representative(id, member.id)
    tx.withhold_stored_responses(member.id)
    reply_with_sale(state, tx, id)
  })
}
