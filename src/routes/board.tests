import json
import server/scenarios { day, wait }
import ../scene { add_fund, on_day, open_office, settle, with_server }

with scenarios

test "the board sorts the open sales, and its order for today can be followed" {
  with_server(() => {
    office = open_office()
    [after, ash, birch] = ["3 Cedar St", "1 Ash St", "2 Birch St"].map(address => {
      office.sale(address, due: 1, funds: 630_000)
    }) else panic("there are three")

    for (from, to) in [(ash, birch), (birch, ash), (birch, after)] {
      office.link(from, to, 100_000)
    }

    (unfunded, short) = (office.sale("4 Dune St"), office.sale("5 Elm St", due: 1, funds: 1))
    on_track = office.sale("6 Fig St", funds: 730_000)
    delayed = office.sale("7 Gum St")
    _ = add_fund(office.buyers, delayed, 740_000, on: 11)
    wait(day)

    board = office.agent.get("/board")
    expect board.int_at("ready.size") == 3
    expect board.json_at("must_settle_together") == json.encode([[ash, birch]])
    expect board.text_at("on_track.0.id") == on_track and board.text_at("delayed.0.id") == delayed
    expect board.text_at("stuck.0.id") == short and board.text_at("stuck.1.id") == unfunded

    order = json.decode<List<List<Text>>>(board.json_at("settle_today"))
    expect order == [[ash, birch], [after]]
    for group in order { expect settle(office.agent, group).status() == 200 }
    expect office.agent.get("/board").int_at("ready.size") == 0
  })
}

test "a sale that's ready isn't said to have to settle together with a stuck one" {
  with_server(() => {
    office = open_office()
    stuck = office.sale("1 Ash St", due: 1, funds: 400_000)
    birch = office.sale("2 Birch St", due: 1, funds: 430_000)
    cedar = office.sale("3 Cedar St", due: 1, funds: 430_000)
    for other in [stuck, cedar] {
      office.link(birch, other, 300_000)
      office.link(other, birch, 300_000)
    }

    wait(day)
    board = office.agent.get("/board")
    expect board.json_at("settle_today") == json.encode([[birch, cedar]])
    expect board.json_at("must_settle_together") == json.encode([[birch, cedar]])
    expect office.outlook(stuck).int_at("settles_with.size") == 0
    expect office.outlook(stuck).json_at("settles_after") == json.encode([birch])
  })
}

test "a sale that can wait for a loan doesn't have to settle together with a stuck one" {
  with_server(() => {
    office = open_office()
    (stuck, delayed) =
      (office.sale("1 Ash St", funds: 225_000), office.sale("2 Birch St", funds: 230_000))
    _ = add_fund(office.buyers, delayed, 510_000, on: 19)
    office.link(stuck, delayed, 500_000)
    office.link(delayed, stuck, 500_000)
    expect office.outlook(delayed).int_at("settles_with.size") == 0
    expect office.agent.get("/board").int_at("must_settle_together.size") == 0

    // To settle on its earliest date, the stuck sale does need the other at the same moment.
    expect office.outlook(stuck).text_at("earliest_date") == on_day(9)
    expect office.outlook(stuck).json_at("settles_with") == json.encode([delayed])
  })
}

test "a chain's board has only the sales that are linked, and only agents see one" {
  with_server(() => {
    office = open_office()
    (sold, bought, _) =
      (office.sale("1 Ash St"), office.sale("2 Birch St"), office.sale("3 Cedar St"))
    office.link(sold, bought, 1)
    expect office.agent.get("/sales/{sold}/chain").int_at("stuck.size") == 2
    expect office.buyers.get("/sales/{sold}/chain").status() == 403
    expect office.buyers.get("/board").status() == 403
  })
}

test "a chain shows what one buyer's lateness would cost the others, and saves nothing" {
  with_server(() => {
    office = open_office()
    late = office.sale("1 Ash St", funds: 740_000)
    next = office.sale("2 Birch St", funds: 231_000)
    last = office.sale("3 Cedar St", due: 11, funds: 230_000)
    office.link(late, next, 500_000)
    office.link(next, last, 500_000)

    board = office.agent.get("/sales/{late}/chain?late_until={on_day(14)}")
    expect board.text_at("delayed.0.id") == late and board.text_at("delayed.1.id") == next
    expect board.json_at("delayed.0.outlook.holds_up") == json.encode([next, last])
    expect board.json_at("delayed.1.outlook.interest") == "1000.00"
    expect board.json_at("stuck.0.outlook.shortfall") == "600.00"

    expect office.agent.get("/sales/{late}/chain?late_until={on_day(9)}").int_at("on_track.size")
      == 3
    expect office.agent.get("/sales/{late}/chain").int_at("on_track.size") == 3
    expect office.agent.get("/sales/{late}/chain?late_until=soon").status() == 400
  })
}
