import json
import tasks
import server/scenarios { Reply, TestClient, anonymous, as_user, power_loss, start }
import ../scene { agree_to, open_office, sign_up, with_server }

with scenarios

fn change(client: TestClient, from: Str, to: Str) -> Reply {
  client.post("/password", json.object().put("old_password", from).put("new_password", to).finish())
}

fn login_json(name: Str, password: Str) -> Text {
  json.object().put("name", name).put("password", password).finish()
}

fn try_login(name: Str, password: Str) -> Reply {
  anonymous().post("/login", login_json(name, password))
}

// Whether the reply has a token that works.
fn lets_in(reply: Reply) -> Bool {
  reply.contains(`"token"`) and as_user("holder").with_login(reply).get("/sales").status() == 200
}

test "logging out ends one token and leaves another, even after a restart" {
  with_server(() => {
    office = open_office()
    (ash, other) = (office.sale(due: 0), scene.log_in("bea"))
    expect office.buyers.post("/logout", "").status() == 204
    for restarts in [false, true] {
      if restarts {
        power_loss()
        start([])
      }

      expect office.buyers.get("/sales/{ash}").status() == 401
      expect other.get("/sales/{ash}").status() == 200
    }
  })
}

test "the principal's new password ends her old one and her tokens, even after a restart" {
  with_server(() => {
    tokens = [scene.log_in("pat"), scene.log_in("pat")]
    expect change(anonymous(), "pat password", "a new password").status() == 401
    expect change(tokens[0], "a wrong password", "a new password").status() == 403
    expect change(tokens[0], "pat password", "abc").status() == 400
    for token in tokens { expect token.get("/board").status() == 200 }
    expect try_login("pat", "a new password").status() == 401

    changed = change(tokens[0], "pat password", "a new password")
    pat = as_user("pat").with_login(changed)
    for restarts in [false, true] {
      if restarts {
        power_loss()
        start([])
      }

      for token in tokens { expect token.get("/board").status() == 401 }
      expect pat.get("/board").status() == 200
      expect try_login("pat", "pat password").status() == 401

      // The two replies differ only in their tokens.
      login = try_login("pat", "a new password")
      expect changed.status() == 200 and login.status() == 200
      expect changed.body.replace(changed.text_at("token"), login.text_at("token")) == login.body
    }

    _ = sign_up("alex")
    expect pat.put("/agents/alex", "").status() == 204
  })
}

test "someone who changes their password keeps their appointments and offers" {
  with_server(() => {
    office = open_office()
    id = office.sale("1 Ash St")
    _ = agree_to(office.buyers, id, due: 19)
    changed = office.buyers.post(
      "/password",
      "old_password=bea+password&new_password=a+new+password",
      :form,
    )
    expect as_user("bea").with_login(changed).get("/sales/{id}").status() == 200
    expect agree_to(office.vendors, id, due: 19).text_at("extensions.0.agreed_by.buyer") == "bea"
  })
}

test "a new password is refused just if /join would refuse it" {
  poor: List<Text> = ["", "abc", "password", "12345678", "annabelle", "        "]
  near_limits: List<Text> = [
    "é".repeat(7),
    "é".repeat(7) + "!",
    "xy".repeat(2_048),
    "xy".repeat(2_048) + "z",
  ]
  password = each(poor + near_limits)
  with_server(() => {
    is_refused = anonymous().post("/join", login_json("annabelle", password)).status() != 200

    // She keeps that name if it's still free, since a password can't be its owner's name.
    name = if is_refused { "annabelle" } else { "ann" }
    ann = sign_up(name)
    expect change(ann, "{name} password", password).status() == if is_refused { 400 } else { 200 }
    expect ann.get("/sales").status() == if is_refused { 200 } else { 401 }
    expect try_login(name, "{name} password").status() == if is_refused { 200 } else { 401 }
  })
}

test "repeating an earlier request under its idempotency key lets nobody in" {
  with_server(() => {
    login = login_json("ann", "ann password")
    keyed = ["/join", "/login"].map(
      path => (path, anonymous().with_header("idempotency-key", "key-for{path}"))
    )
    for (path, client) in keyed { expect lets_in(client.post(path, login)) }

    thief = scene.log_in("ann").with_header("idempotency-key", "key-for-password")
    stolen = change(thief, "ann password", "a shared password")
    ann = as_user("ann").with_login(try_login("ann", "a shared password"))
    expect lets_in(change(ann, "a shared password", "a new password"))

    expect not lets_in(stolen)
    expect change(thief, "ann password", "a shared password").status() == 401
    for (path, client) in keyed { expect not lets_in(client.post(path, login)) }
  })
}

test "a thief who logs in as the password changes is shut out too" {
  with_server(() => {
    ann = sign_up("ann")
    replies = simulate(only: [], () => tasks.map_index(3, i => {
      if i == 1 {
        change(ann, "ann password", "a new password")
      } else {
        try_login("ann", "ann password")
      }
    }))

    expect replies.map(reply => lets_in(reply)) == [false, true, false]
  })
}

test "when two people change one password at the same time, just one of them keeps the account" {
  with_server(() => {
    clients = [sign_up("ann"), scene.log_in("ann")]
    replies = simulate(
      only: [],
      () => tasks.map_index(2, i => change(clients[i], "ann password", "new password {i}")),
    )
    expect replies.count(reply => reply.status() == 200) == 1
    for i, reply in replies {
      expect lets_in(reply) == (reply.status() == 200)
      expect lets_in(try_login("ann", "new password {i}")) == (reply.status() == 200)
      expect clients[i].get("/sales").status() == 401
    }
  })
}
