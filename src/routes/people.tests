import tasks
import server/scenarios { anonymous, as_user, kill, start }
import ../scene {
  Terms, add_fund, agree_to, appoint, enter_sale, give_credit, log_in, on_day, open_office,
  post_sale, settle, sign_up, with_server,
}

with scenarios

test "the principal appoints and dismisses agents" {
  with_server(() => {
    (pat, alex) = (log_in("pat"), sign_up("alex"))
    expect alex.put("/agents/alex", "").status() == 403
    expect pat.put("/agents/nobody", "").status() == 404
    expect pat.put("/agents/alex", "").status() == 204
    id = enter_sale(alex)

    _ = sign_up("bo")
    expect alex.put("/agents/bo", "").status() == 403
    expect pat.delete("/agents/pat").text_at("error") == "is_principal"

    expect pat.delete("/agents/alex").status() == 204
    expect post_sale(alex, Terms { address: "2 Ash St" }).status() == 403
    expect alex.get("/sales/{id}").status() == 404
  })
}

test "a dismissed agent acts in no sale until they're appointed again" {
  with_server(() => {
    (office, amy) = (open_office(), sign_up("amy"))
    pat = office.agent
    (ash, birch) = (office.sale(due: 0), office.sale("2 Birch St", due: 0))
    expect pat.put("/agents/amy", "").status() == 204
    appoint(amy, ash, "amy", "vendor")
    expect give_credit(amy, ash, 2_000).status() == 200
    expect agree_to(amy, ash, due: 5).text_at("extension_offer.side") == "vendor"
    appoint(pat, birch, "amy", "vendor")
    _ = add_fund(office.buyers, birch, 730_000)
    expect settle(pat, [birch]).status() == 200

    expect pat.delete("/agents/amy").status() == 204
    kill()
    start([])
    expect amy.get("/sales").json_at("sales") == "[]"
    for id in [ash, birch] {
      expect amy.get("/sales/{id}").status() == 404
        and give_credit(amy, id, 730_000).status() == 404
      expect pat.get("/sales/{id}").json_at("representatives")
        == `[{"name":"bea","side":"buyer"},{"name":"vic","side":"vendor"}]`
    }

    sale = pat.get("/sales/{ash}")
    expect not sale.contains("extension_offer") and sale.json_at("owed.credit") == "2000.00"

    appoint(pat, ash, "amy", "vendor")
    _ = agree_to(amy, ash, due: 5)
    expect pat.delete("/agents/amy").status() == 204
    listed = amy.get("/sales")
    expect listed.int_at("sales.size") == 1 and listed.text_at("sales.0.id") == ash
    expect amy.get("/sales/{ash}").text_at("extension_offer.side") == "vendor"
  })
}

test "a dismissal leaves what the agent agreed, and other people's offers and appointments" {
  with_server(() => {
    (office, amy, bob) = (open_office(), sign_up("amy"), sign_up("bob"))
    (pat, ash) = (office.agent, office.sale(due: 0))
    appoint(pat, ash, "amy", "buyer")
    for _ in 0..2 { expect pat.put("/agents/amy", "").status() == 204 }
    appoint(amy, ash, "bob", "buyer")
    for client in [amy, office.vendors] { _ = agree_to(client, ash, due: 5) }
    for client in [amy, bob] { _ = agree_to(client, ash, due: 9) }

    expect pat.delete("/agents/amy").status() == 204
    expect amy.get("/sales/{ash}").status() == 404
    sale = bob.get("/sales/{ash}")
    expect sale.json_at("extensions.0.agreed_by") == `{"buyer":"amy","vendor":"vic"}`
    expect sale.text_at("extension_offer.settlement_date") == on_day(9)
  })
}

test "an agent who appoints herself and makes an offer as she's dismissed keeps neither" {
  with_server(() => {
    (pat, amy) = (log_in("pat"), sign_up("amy"))
    ash = enter_sale(pat)
    expect pat.put("/agents/amy", "").status() == 204
    _ = simulate(only: [], () => tasks.map_index(2, i => {
      if i == 1 { return pat.delete("/agents/amy") }
      _ = amy.put("/sales/{ash}/representatives/amy", `{"side":"vendor"}`)
      agree_to(amy, ash, due: 19)
    }))

    expect amy.get("/sales/{ash}").status() == 404
    expect not pat.get("/sales/{ash}").contains("extension_offer")
  })
}

test "a representative sees a sale only while they act in it" {
  with_server(() => {
    (pat, ann) = (log_in("pat"), sign_up("ann"))
    (hers, other) = (enter_sale(pat), enter_sale(pat, Terms { address: "2 Birch St" }))
    appoint(pat, hers, "ann", "buyer")
    expect ann.get("/sales/{hers}").text_at("representatives.0.side") == "buyer"
    expect ann.get("/sales/{other}").status() == 404
    expect ann.get("/sales").int_at("sales.size") == 1
    expect pat.get("/sales").int_at("sales.size") == 2

    expect pat.delete("/sales/{hers}/representatives/ann").status() == 200
    expect ann.get("/sales/{hers}").status() == 404
    expect ann.get("/sales").int_at("sales.size") == 0
  })
}

test "nobody acts for both sides of a sale" {
  with_server(() => {
    (pat, _) = (log_in("pat"), sign_up("ann"))
    id = enter_sale(pat)
    appoint(pat, id, "ann", "buyer")
    refused = pat.put("/sales/{id}/representatives/ann", `{"side":"vendor"}`)
    expect refused.text_at("error") == "acts_for_other_side"
  })
}

test "a sale has at most 20 representatives, who can each be appointed again" {
  with_server(() => {
    office = open_office()
    (pat, id) = (office.agent, office.sale(due: 0, deposit_paid: 0))
    for number in 3..=20 {
      _ = sign_up("ann{number}")
      appoint(pat, id, "ann{number}", "buyer")
    }

    refused = pat.put("/sales/{id}/representatives/lin", `{"side":"buyer"}`)
    expect refused.text_at("error") == "too_many"
    appoint(pat, id, "vic", "vendor")
    expect pat.get("/sales/{id}").int_at("representatives.size") == 20
  })
}

test "an email address is refused as a name, since nobody could appoint its owner" {
  with_server(() => {
    for route in ["/join", "/login"] {
      reply = anonymous().post(route, `{"name":"ann@firm.com.au","password":"a long password"}`)
      expect reply.status() == if route == "/join" { 400 } else { 401 }
    }
  })
}

test "whatever name someone can sign up with, they can be appointed and removed by it" {
  (before, after) = each(("", "nn"), ("a", "n"), ("an", ""))
  with_server(() => {
    pat = log_in("pat")
    id = enter_sale(pat)
    for mark in ` !"#$%&'()*+,-./:;<=>?@[\]^_{|}~7Zéß名🏠`.chars {
      name = "{before}{mark}{after}"
      login = json.object().put("name", name).put("password", "a long password").finish()
      joined = anonymous().post("/join", login)
      if joined.status() != 200 {
        expect joined.text_at("error") == "bad_name" and not "7Zéß名".contains("{mark}")
        continue
      }

      (member, segment) = (as_user(name).with_login(joined), name.percent_encode())
      for (path, body) in [
        ("/sales/{id}/representatives/{segment}", `{"side":"buyer"}`),
        ("/agents/{segment}", ""),
      ] {
        _ = pat.put(path, body)
        expect member.get("/sales/{id}").status() == 200
        _ = pat.delete(path)
        expect member.get("/sales/{id}").status() == 404
      }
    }
  })
}
