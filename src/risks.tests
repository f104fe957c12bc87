import json
import server/scenarios { Reply }
import ./scene { add_fund, fund_json, on_day, open_office, serve, statuses, terminate, with_server }

with scenarios

fn ids_at(reply: Reply, path: Str) -> List<Text> {
  json.decode<List<Text>>(reply.json_at(path)).sorted()
}

test "a sale that will miss its notice puts at risk every sale that it pays toward" {
  with_server(() => {
    office = open_office()
    (ash, birch) = office.overdue_pair()
    served = office.serve_on(ash)
    expect served.text_at("outlook.status") == "delayed"
    expect served.text_at("outlook.earliest_date") == on_day(12)
    expect office.agent.get("/board").int_at("at_risk.size") == 0
    expect ids_at(office.agent.get("/sales/{ash}/chain?late_until={on_day(13)}"), "at_risk")
      == [ash, birch]

    cedar = office.sale("3 Cedar St", due: 30)
    dale = office.sale("4 Dale St", due: 30)
    for id in [cedar, dale] { _ = add_fund(office.buyers, id, 730_000) }
    office.link(birch, cedar, 1_000)
    office.link(dale, ash, 1_000)
    loan = "/sales/{ash}/funds/{office.buyers.get("/sales/{ash}").text_at("funds.0.id")}"
    _ = office.buyers.put(loan, fund_json(740_000, on: 13))
    for id in [ash, birch, cedar] {
      expect ids_at(office.buyers.get("/sales/{id}"), "outlook.at_risk_from") == [ash]
    }

    for id in [birch, cedar] { expect office.outlook(id).text_at("status") == "on_track" }
    expect office.outlook(dale).int_at("at_risk_from.size") == 0
    expect ids_at(office.agent.get("/board"), "at_risk") == [ash, birch, cedar]

    // The risk doesn't pass through a sale that has ended.
    expect terminate(office.agent, birch).status() == 200
    expect ids_at(office.agent.get("/board"), "at_risk") == [ash]
  })
}

test "in a circle, a sale that will miss two notices is named once" {
  with_server(() => {
    office = open_office()
    (ash, birch) = office.overdue_pair(loan_day: 13)
    office.link(birch, ash, 1)
    payment = office.agent.get("/sales/{ash}").text_at("deposit.payments.0.id")
    _ = office.agent.delete("/sales/{ash}/deposits/{payment}")
    _ = office.serve_on(ash)
    expect statuses(serve(office.vendors, ash, "deposit", 0)) == ["running", "running"]
    for id in [ash, birch] { expect ids_at(office.outlook(id), "at_risk_from") == [ash] }
  })
}
