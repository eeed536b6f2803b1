import server/scenarios { anonymous }
import ./helpers { log_in, publish, sign_up, text_body, with_empty_board }

with scenarios

test "anyone can read the board, newest first, exactly as it was written" {
  with_empty_board(() => {
    ann = sign_up("ann")
    texts = ["one", " \u{95b}िला\r\n", "three"]
    for text in texts { _ = publish(ann, text) }

    first = anonymous().get("/posts?limit=2")
    expect first.text_at("posts.0.text") == texts[2] and first.text_at("posts.1.text") == texts[1]
    second = anonymous().get("/posts?limit=2&from={first.text_at("next")}")
    expect second.int_at("posts.size") == 1 and second.json_at("next") == "null"
    expect anonymous().get("/posts/{second.text_at("posts.0.id")}").text_at("text") == "one"
  })
}

test "a post needs a member, and 1 to 4,000 characters" {
  with_empty_board(() => {
    ann = sign_up("ann")
    expect anonymous().post("/posts", text_body("mela")).status() == 401
    expect ann.post("/posts", text_body("")).status() == 400
    expect ann.post("/posts", text_body("क".repeat(4_000))).status() == 201
    expect ann.post("/posts", text_body("क".repeat(4_001))).status() == 400
  })
}

test "only its writer or an editor can delete a post" {
  with_empty_board(() => {
    (ann, bo) = (sign_up("ann"), sign_up("bo"))
    path = "/posts/{publish(ann, "mela").text_at("id")}"
    expect bo.delete(path).status() == 403
    expect (if each(true, false) { ann } else { log_in("admin") }).delete(path).status() == 204
    expect bo.get(path).status() == 404
  })
}
