import json
import tasks
import server/scenarios { Reply, TestClient, anonymous, as_user, kill, start }
import ./helpers { marked_in_inbox, publish, sign_up, with_empty_board }

with scenarios

const fresh = "a fresh password"

fn change(member: TestClient, from: Str, to: Str) -> Reply {
  member.put(
    "/me/password",
    json.object().put("old_password", from).put("new_password", to).finish(),
  )
}

fn send_login(path: Str, name: Str, password: Str) -> Reply {
  anonymous().post(path, json.object().put("name", name).put("password", password).finish())
}

fn inbox_status(client: TestClient) -> Int { client.get("/inbox").status() }

test "a new password shuts out the old one and every earlier token, even after a restart" {
  with_empty_board(() => {
    (writer, _, name) = (sign_up("writer"), sign_up("sita"), each("sita", "admin"))
    (earlier, former) = ([helpers.log_in(name), helpers.log_in(name)], "{name} password")
    _ = publish(writer, "@{name}")

    expect change(earlier[0], "a wrong password", fresh).status() == 403
    expect change(earlier[0], former, "x").status() == 400
    expect earlier.all(client => inbox_status(client) == 200)
    expect send_login("/login", name, fresh).status() == 401

    reply = change(earlier[0], former, fresh)
    expect reply.status() == 200
    member = as_user(name).with_header("authorization", "Bearer {reply.text_at("token")}")

    // The server starts again with the admin's old password in its settings.
    for _ in 0..2 {
      expect marked_in_inbox(member) == [name]
      expect member.delete("/editors/writer").status() == if name == "admin" { 204 } else { 403 }
      expect earlier.all(client => inbox_status(client) == 401)
      expect send_login("/login", name, former).status() == 401
      expect send_login("/login", name, fresh).status() == 200
      expect inbox_status(writer) == 200
      kill()
      start([])
    }
  })
}

test "a new password is refused just when joining would refuse it" {
  with_empty_board(() => {
    name = "sita.devi"
    (password, is_good) = each(
      ("", false),
      ("k7#qzpw", false),
      ("k7#qzpwx", true),
      ("password", false),
      ("कखगघचछज", false),
      ("कखग".repeat(455) + "x", true),  // 4,096 bytes
      ("कखग".repeat(455) + "xy", false),
    )

    expect send_login("/join", "gita", password).status() == if is_good { 201 } else { 400 }
    expect change(sign_up(name), "{name} password", password).status()
      == if is_good { 200 } else { 400 }
    expect send_login("/login", name, "{name} password").status() == if is_good { 401 } else { 200 }
  })
}

test "whatever fails, a change of password shuts out those who race it with the old one" {
  with_empty_board(() => {
    (clients, passwords) = ([sign_up("sita"), helpers.log_in("sita")], [fresh, "another password"])
    replies = simulate(() => tasks.map_index(3, i => {
      if i == 2 { return send_login("/login", "sita", "sita password") }
      change(clients[i], "sita password", passwords[i])
    }))

    for winner in 0..2 {
      if replies[winner].end is not :status(200) { continue }
      expect send_login("/login", "sita", passwords[winner]).status() == 200
      expect send_login("/login", "sita", "sita password").status() == 401
      expect clients.all(client => inbox_status(client) == 401)
      for i, reply in replies {
        if reply.end is :status(200) {
          expect inbox_status(as_user("sita").with_login(reply))
            == if i == winner { 200 } else { 401 }
        }
      }
    }
  })
}
