import server/scenarios { day, hour, wait }
import ../scene { Terms, appoint, enter_sale, log_in, pay_deposit, sign_up, with_server }

with scenarios

test "a deposit is paid in parts, and never overpaid" {
  with_server(() => {
    pat = log_in("pat")
    id = enter_sale(pat)
    sale = pay_deposit(pat, id, 20_000.01)
    expect sale.json_at("deposit.owing") == "49999.99"
    expect sale.json_at("owed.balance") == "779999.99"

    expect pay_deposit(pat, id, 50_000).text_at("error") == "deposit_overpaid"
    expect pay_deposit(pat, id, 0).status() == 400
    expect pay_deposit(pat, id, 49_999.99).json_at("deposit.owing") == "0.00"

    bounced = "/sales/{id}/deposits/{sale.text_at("deposit.payments.0.id")}"
    expect pat.delete(bounced).json_at("deposit.owing") == "20000.01"
    expect pat.delete(bounced).status() == 404
  })
}

test "only an agent records a deposit, and only once it has come" {
  with_server(() => {
    (pat, ann) = (log_in("pat"), sign_up("ann"))
    id = enter_sale(pat)
    appoint(pat, id, "ann", "buyer")
    expect pay_deposit(ann, id, 100).status() == 403
    expect pay_deposit(pat, id, 100, on: 1).text_at("error") == "in_the_future"
  })
}

test "a deposit is overdue from midnight at the agency" {
  is_in_perth = each(false, true)
  with_server(zone: if is_in_perth { "Australia/Perth" } else { "" }, () => {
    pat = log_in("pat")
    id = enter_sale(pat, Terms { deposit_due: 1 })
    wait(day + hour * if is_in_perth { 6 } else { 3 })
    expect pat.get("/sales/{id}").json_at("deposit.is_overdue") == "false"
    wait(hour)
    expect pat.get("/sales/{id}").json_at("deposit.is_overdue") == "true"
    expect pay_deposit(pat, id, 70_000).json_at("deposit.is_overdue") == "false"
  })
}

test "a deposit has at most 20 payments" {
  with_server(() => {
    pat = log_in("pat")
    id = enter_sale(pat, Terms { due: 0 })
    for _ in 0..20 { expect pay_deposit(pat, id, 1).status() == 200 }
    expect pay_deposit(pat, id, 1).text_at("error") == "too_many"
  })
}
