// Agents read the board of the whole agency, or of one chain.
import server/http { Request, Staff }
import server/verbs { Verbs }
import ../access
import ../board { Board, agency_board, chain_board }
import ../calendar
import ../contract { Day }
import ../state { database }

pub fn add_routes(edit router: http.Router<Text>) {
  router.read("GET /board", whole_agency)
  router.read("GET /sales/:id/chain", one_chain)
}

fn whole_agency(_: Staff<Text>, request: Request) -> Board {
  today = calendar.day_of(Clock.now())
  database.read(request, state => agency_board(state, today))
}

// With `late_until`, the board shows what would happen if this sale's buyer couldn't settle before
// that day.
data WhatIf is http.Query { late_until: Day? }

fn one_chain(agent: Staff<Text>, request: Request, id: Str, what_if: WhatIf) -> Board {
  today = calendar.day_of(Clock.now())
  database.read(request, state => {
    access.sale(state, access.agent_viewer(agent), id, :manage).check_open()
    chain_board(state, id, what_if.late_until, today)
  })
}
