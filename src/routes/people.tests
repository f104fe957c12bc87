import server/scenarios { anonymous, as_user }
import ../scene { appoint, contract_json, enter_sale, log_in, sign_up, with_server }

with scenarios

test "the principal appoints and dismisses agents" {
  with_server(() => {
    (pat, alex) = (log_in("pat"), sign_up("alex"))
    expect alex.put("/agents/alex", "").status() == 403
    expect pat.put("/agents/nobody", "").status() == 404
    expect pat.put("/agents/alex", "").status() == 204
    id = enter_sale(alex, "1 Ash St")

    _ = sign_up("bo")
    expect alex.put("/agents/bo", "").status() == 403
    expect pat.delete("/agents/pat").text_at("error") == "is_principal"

    expect pat.delete("/agents/alex").status() == 204
    expect alex.post("/sales", contract_json("2 Ash St")).status() == 403
    expect alex.get("/sales/{id}").status() == 404
  })
}

test "a representative sees a sale only while they act in it" {
  with_server(() => {
    (pat, ann) = (log_in("pat"), sign_up("ann"))
    (hers, other) = (enter_sale(pat, "1 Ash St"), enter_sale(pat, "2 Birch St"))
    appoint(pat, hers, "ann", "buyer")
    expect ann.get("/sales/{hers}").text_at("representatives.0.side") == "buyer"
    expect ann.get("/sales/{other}").status() == 404
    expect ann.get("/sales").int_at("sales.size") == 1
    expect pat.get("/sales").int_at("sales.size") == 2

    expect pat.delete("/sales/{hers}/representatives/ann").status() == 200
    expect ann.get("/sales/{hers}").status() == 404
    expect ann.get("/sales").int_at("sales.size") == 0
  })
}

test "nobody acts for both sides of a sale" {
  with_server(() => {
    (pat, _) = (log_in("pat"), sign_up("ann"))
    id = enter_sale(pat, "1 Ash St")
    appoint(pat, id, "ann", "buyer")
    refused = pat.put("/sales/{id}/representatives/ann", `{"side":"vendor"}`)
    expect refused.text_at("error") == "acts_for_other_side"
  })
}

test "an email address is refused as a name, since nobody could appoint its owner" {
  with_server(() => {
    for route in ["/join", "/login"] {
      reply = anonymous().post(route, `{"name":"ann@firm.com.au","password":"a long password"}`)
      expect reply.status() == if route == "/join" { 400 } else { 401 }
    }
  })
}

test "whatever name someone can sign up with, they can be appointed and removed by it" {
  (before, after) = each(("", "nn"), ("a", "n"), ("an", ""))
  with_server(() => {
    pat = log_in("pat")
    id = enter_sale(pat, "1 Ash St")
    for mark in ` !"#$%&'()*+,-./:;<=>?@[\]^_{|}~7Zéß名🏠`.chars {
      name = "{before}{mark}{after}"
      login = json.object().put("name", name).put("password", "a long password").finish()
      joined = anonymous().post("/join", login)
      if joined.status() != 200 {
        expect joined.text_at("error") == "bad_name" and not "7Zéß名".contains("{mark}")
        continue
      }

      (member, segment) = (as_user(name).with_login(joined), name.percent_encode())
      for (path, body) in [
        ("/sales/{id}/representatives/{segment}", `{"side":"buyer"}`),
        ("/agents/{segment}", ""),
      ] {
        _ = pat.put(path, body)
        expect member.get("/sales/{id}").status() == 200
        _ = pat.delete(path)
        expect member.get("/sales/{id}").status() == 404
      }
    }
  })
}
