// Tests of the whole server, on a simulated network, disk and clock.
import json
import tasks
import server/access_test { Customer }
import server/request_search
import server/scenarios { Reply, TestClient, anonymous }
import server/two_worlds
import ./helpers {
  choose, id_of, log_in, publish, reject, save_search, sign_up, text_body, with_empty_board,
}

fn post_with_key(writer: TestClient, i: Int) -> Reply {
  writer.with_header("idempotency-key", "key-{i}").post("/posts", text_body("mela"))
}

test "whatever fails, an acknowledged post is kept and a retry doesn't save it twice"
    with scenarios {
  with_empty_board(() => {
    ann = sign_up("ann")
    replies = simulate(() => tasks.map_index(3, i => post_with_key(ann, i)))

    saved = ann.get("/posts")
    for reply in replies {
      if reply.end is :status(201) { expect saved.contains(reply.text_at("id")) }
    }

    retries = tasks.map_index(3, i => post_with_key(ann, i))
    expect retries.all(reply => reply.status() == 201)
    expect ann.get("/posts").int_at("posts.size") == 3
  })
}

test "anyone can ask whether the board is ready" with scenarios {
  with_empty_board(() => { expect anonymous().get("/healthz").status() == 200 })
}

// The tests below find each route by themselves. If one can't make a request work, send that route
// one here.
fn set_up_customer(name: Str) -> Customer {
  same = "{name} password"
  change = json.object().put("old_password", same).put("new_password", same).finish()
  _ = sign_up(name).put("/me/password", change)
  (owner, spare) = (log_in(name), log_in(name))
  _ = publish(owner, "mela")
  mention = publish(owner, "@nick_{name}").text_at("id")
  _ = publish(owner, "@nick_{name}")  // This one is left waiting.
  _ = owner.put("/me", json.object().put("full_name", "nick {name}").finish())
  _ = choose(owner, mention, id_of(name))
  _ = save_search(owner, "mela {name}")
  _ = save_search(owner, "mela")
  _ = reject(owner, "{name} maila")
  admin = log_in("admin")
  _ = admin.put("/scripts/latin", `{"letters":{"w":["v"],"q":["k"]}}`)
  _ = admin.put(
    "/scripts/tamil",
    `{"consonants":{"ம":["m"],"ல":["l"]},"vowel_signs":{"ா":["aa"],"ி":["i"]}}`,
  )
  _ = admin.put("/variations", `{"max_per_word":1,"pairs":[{"one":"v","other":"b"}]}`)
  _ = admin.put("/exceptions/fair", `{"readings":["m e l a"]}`)
  _ = admin.put("/endings/tamil", `{"endings":{"யில்":[""]}}`)
  _ = admin.put("/editors/{name}", "")
  _ = admin.delete("/editors/{name}")
  _ = admin.get("/sounds/mela")
  Customer {
    people: [owner],
    staff: [admin],
    staff_only: [
      "/editors/*",
      "PUT DELETE /scripts/*",
      "PUT /variations",
      "PUT DELETE /exceptions/*",
      "PUT DELETE /endings/*",
    ],
    leavers: [(spare, spare.new_request("POST", "/logout", ""))],
  }
}

test "each route keeps members apart" with scenarios {
  set_time_limit(5m)

  // The board, names and tables are public, and an inbox quotes the board.
  access_test.run(with_empty_board, set_up_customer, [
    :shared("GET /posts/*"),
    :shared_reply("GET /inbox"),
    :shared("GET /people/*"),
    :shared("GET /scripts/*"),
    :shared("GET /variations"),
    :shared("GET /exceptions"),
    :shared("GET /endings/*"),
    :shared("GET /sounds/*"),
  ])
}

test "no sequence of requests breaks a rule" (seed: request_search.Seed) with scenarios {
  request_search.run(with_empty_board, seed, set_up_customer)
}

test "nobody else can tell what Ann searches for or rejects" with scenarios {
  set_time_limit(5m)
  two_worlds.run(with_empty_board, worlds => {
    (ann, bo) = (set_up_customer("ann").people[0], set_up_customer("bo").people[0])
    _ = worlds.secretly(owner: ann, outsiders: [bo, anonymous()], () => {
      _ = save_search(ann, "rampur")
      ann.post("/rejections", text_body("mela"))
    })
  })
}
