import server/scenarios
import ../scene {
  add_fund, appoint, enter_sale, fund_json, log_in, on_day, open_office, sign_up, with_server,
}

with scenarios

test "the buyer's representative records, revises and removes funds" {
  with_server(() => {
    (pat, ann) = (log_in("pat"), sign_up("ann"))
    id = enter_sale(pat)
    appoint(pat, id, "ann", "buyer")
    loan = "/sales/{id}/funds/{add_fund(ann, id, 600_000).text_at("funds.0.id")}"
    expect add_fund(ann, id, 130_000).int_at("funds.size") == 2

    revised = ann.put(loan, fund_json(590_000, on: 14))
    expect revised.json_at("funds.0.amount") == "590000.00"
    expect revised.text_at("funds.0.available_on") == on_day(14)

    expect ann.delete(loan).json_at("funds.0.amount") == "130000.00"
    expect ann.put(loan, fund_json(1, on: 14)).status() == 404
  })
}

test "nobody else records funds, and the vendor's side isn't shown them" {
  with_server(() => {
    (pat, ann, bo) = (log_in("pat"), sign_up("ann"), sign_up("bo"))
    id = enter_sale(pat)
    appoint(pat, id, "ann", "buyer")
    appoint(pat, id, "bo", "vendor")
    expect add_fund(pat, id, 1).status() == 403 and add_fund(bo, id, 1).status() == 403

    _ = add_fund(ann, id, 612_345)
    expect pat.get("/sales/{id}").contains("612345.00")
    expect not bo.get("/sales/{id}").contains("612345.00")
  })
}

test "a sale has at most 20 funds" {
  with_server(() => {
    office = open_office()
    id = office.sale(due: 0, deposit_paid: 0)
    for _ in 0..20 { expect add_fund(office.buyers, id, 1).status() == 200 }
    expect add_fund(office.buyers, id, 1).text_at("error") == "too_many"
  })
}
