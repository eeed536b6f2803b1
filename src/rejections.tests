import tasks
import server/scenarios
import ./helpers {
  marked_in_inbox, publish, reject, save_search, sign_up, text_body, with_sample_sounds,
}

with scenarios

test "a rejected spelling stops matching for that reader only, until they take it back" {
  with_sample_sounds(() => {
    (ann, bo) = (sign_up("ann"), sign_up("bo"))
    for reader in [ann, bo] { _ = save_search(reader, "Kamal") }
    _ = publish(bo, "क्या कमाल है")
    id = reject(ann, "कमाल")
    _ = publish(bo, "कमल का कमाल")

    expect marked_in_inbox(ann) == ["कमल"]
    expect marked_in_inbox(bo) == ["कमल|कमाल", "कमाल"]
    expect ann.get("/rejections").text_at("rejections.0.spelling") == "कमाल"
    expect bo.delete("/rejections/{id}").status() == 404
    expect ann.delete("/rejections/{id}").status() == 204
    expect marked_in_inbox(ann) == marked_in_inbox(bo)
  })
}

test "case, a joiner or another encoding doesn't get a spelling past a rejection" {
  with_sample_sounds(() => {
    ann = sign_up("ann")
    _ = save_search(ann, "Zila")
    _ = publish(ann, "JILA ji\u{200d}la \u{95b}िला ज\u{93c}िला जिला")
    for text in ["Jila", "\u{95b}िला"] { _ = reject(ann, text) }
    expect marked_in_inbox(ann) == ["जिला"]
  })
}

test "a rejected word spoils any phrase, and a rejected phrase spares its words" {
  with_sample_sounds(() => {
    ann = sign_up("ann")
    for text in ["Ram Nagar", "Nagar"] { _ = save_search(ann, text) }
    _ = publish(ann, "रम नगर, Ram नागर, Ram नगर")
    for text in ["रम", "ram - नागर"] { _ = reject(ann, text) }
    expect marked_in_inbox(ann) == ["नगर|नागर|Ram नगर|नगर"]
  })
}

test "a spelling that's rejected twice at once is stored once" {
  with_sample_sounds(() => {
    ann = sign_up("ann")
    statuses = simulate(only: [], () => {
      tasks.map_index(2, _ => ann.post("/rejections", text_body("kamaal")).status())
    })

    expect statuses.sorted() == [200, 201]
    expect ann.get("/rejections").int_at("rejections.size") == 1
  })
}
