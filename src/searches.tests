import server/scenarios
import ./helpers { reader_of, save_search, sign_up, text_body, with_all_samples, with_empty_board }

with scenarios

test "a reader lists and deletes their own searches, and nobody else's" {
  with_empty_board(() => {
    (ann, bo) = (sign_up("ann"), sign_up("bo"))
    id = save_search(ann, "Ram Nagar")
    expect ann.get("/searches").text_at("searches.0.text") == "Ram Nagar"
    expect bo.get("/searches").int_at("searches.size") == 0
    expect bo.delete("/searches/{id}").status() == 404
    expect ann.delete("/searches/{id}").status() == 204
    expect ann.get("/searches").int_at("searches.size") == 0
  })
}

test "a search has 1 to 6 words that could match" {
  with_empty_board(() => {
    ann = sign_up("ann")
    for text in ["", " ?! ", "a b c d e f g", "क".repeat(65)] {
      expect ann.post("/searches", text_body(text)).status() == 400
    }

    _ = save_search(ann, List.filled(6, "क".repeat(64)).join(" "))
  })
}

test "a reader has at most 50 searches" {
  with_empty_board(() => {
    ann = sign_up("ann")
    for i in 0..50 { _ = save_search(ann, "ward {i}") }
    expect ann.post("/searches", text_body("more")).status() == 409
  })
}

test "a search that's saved twice is two searches, each with its own highlight" {
  with_all_samples(() => {
    (reader, ids) = reader_of(["कल रामपुर में मेला"], ["Rampur", "Rampur"])
    expect ids[0] != ids[1]

    marks = ids.map(id => "\{\"start\":3,\"end\":9,\"text\":\"रामपुर\",\"search\":\"{id}\"}")
    page = reader.get("/inbox")
    expect page.int_at("items.size") == 1
    expect page.json_at("items.0.highlights") == "[{marks[0]},{marks[1]}]"

    expect reader.delete("/searches/{ids[0]}").status() == 204
    expect reader.get("/inbox").json_at("items.0.highlights") == "[{marks[1]}]"
  })
}
