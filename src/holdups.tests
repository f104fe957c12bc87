import ./samples { Sketch, linked, sketched_chain, today }

// Each sale's causes, as in "0 short, 1 due_later", where a sale's id is its position.
fn explained(take chain: List<Linked>) -> List<Text> {
  for at, edit member in chain { member.id = "{at}" }
  prospects = forecast.forecast(chain, today())
  List.filled_by(chain.size, at => {
    causes(chain, prospects, at, today()).map(it => "{it.sale} {it.reason.name}").join(", ")
  })
}

test "one late buyer is the cause all the way down the chain" {
  rest = [linked(due: 10, funds: 240_000, from: [0]), linked(due: 10, funds: 240_000, from: [1])]
  expect explained([linked(due: 10, funds: 730_000)] + rest) == ["", "", ""]
  expect explained([linked(due: 10, funds: 1)] + rest) == ["0 short", "0 short", "0 short"]
  expect explained([linked(due: 10, funds: 740_000, available: 12)] + rest)
    == ["0 funds_late", "0 funds_late", "0 funds_late"]
  expect explained([linked(due: 11, funds: 730_000)] + rest) == ["", "0 due_later", "0 due_later"]
}

test "a sale that can do without a promise isn't held up, and shields those after it" {
  chain = [
    linked(due: 10, funds: 1),
    linked(due: 10, funds: 730_000, from: [0]),
    linked(due: 10, funds: 230_000, from: [1]),
  ]

  expect explained(chain) == ["0 short", "", ""]
}

test "a terminated sale is named, along with the buyer whom it leaves short" {
  bereft = Linked { ..linked(due: 10, funds: 230_000), lost: ["gone"] }
  expect explained([bereft]) == ["0 short, gone terminated"]
}

test "every sale that isn't on time has a cause, and no other does" (sketches: [Sketch; 4]) {
  chain = sketched_chain(sketches)
  prospects = forecast.forecast(chain, today())
  for at, prospect in prospects {
    expect causes(chain, prospects, at, today()).is_empty()
      == (prospect.status is :ready | :on_track)
  }
}
