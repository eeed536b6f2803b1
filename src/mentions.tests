import server/scenarios { Reply }
import ./helpers { marked_in_inbox, publish, reject, save_search, sign_up, text_body, with_tables }

fn names_in(text: Str) -> List<Text> {
  passage = Passage(text)
  written_in(passage).map(mention => passage.excerpt(mention.first, mention.last).text)
}

test "a mention is an @ and a name, whose words are joined by underscores" {
  expect names_in("@राम_कुमार, (@Sita) ❤\u{fe0f}@Gita_ ji") == ["राम_कुमार", "Sita", "Gita"]
  expect names_in("@Ram Kumar @Ram__Kumar") == ["Ram", "Ram"]
  expect names_in("ram@example.com @ Ram @").is_empty()
}

fn statuses(post: Reply) -> List<Text> {
  List.filled_by(post.int_at("mentions.size"), i => post.text_at("mentions.{i}.status"))
}

test "a mention notifies the one person whom it could mean, in any script" with scenarios {
  with_tables(() => {
    (ann, bo, cy) = (sign_up("ann"), sign_up("bo", "Lakshmi Rao"), sign_up("cy", "Sita Rao"))
    post = publish(ann, "@லக்ஷ்மி और @Gita, सीता")
    expect statuses(post) == ["notified", "unknown"]
    expect post.text_at("mentions.0.person.name") == "bo"
    expect bo.get("/inbox").json_at("items.0.highlights")
      == `[{"start":1,"end":8,"text":"லக்ஷ்மி","mention":0}]`
    expect marked_in_inbox(ann).is_empty() and marked_in_inbox(cy).is_empty()
  })
}

test "a mention that could mean several people notifies nobody, even if one is exact"
    with scenarios {
  with_tables(() => {
    (ann, kamal, bo) = (sign_up("ann"), sign_up("kamal"), sign_up("bo", "कमाल खान"))
    expect statuses(publish(ann, "@kamal")) == ["ambiguous"]
    expect marked_in_inbox(kamal).is_empty() and marked_in_inbox(bo).is_empty()

    // Nor does it once only one of them is left.
    _ = bo.put("/me", `{"full_name":"Khan"}`)
    expect marked_in_inbox(kamal).is_empty()
  })
}

test "rejecting a spelling hides its mentions, and doesn't pass them to someone else"
    with scenarios {
  with_tables(() => {
    (ann, bo) = (sign_up("ann"), sign_up("bo", "Kamal"))
    _ = publish(ann, "@कमाल")
    _ = reject(bo, "कमाल")
    expect marked_in_inbox(bo).is_empty()

    cy = sign_up("cy", "कमाल")
    expect statuses(publish(ann, "@कमाल")) == ["ambiguous"]
    expect marked_in_inbox(cy).is_empty()
  })
}

test "mentions and searches share one inbox" with scenarios {
  with_tables(() => {
    ann = sign_up("ann", "Sita")
    _ = save_search(ann, "mela")
    for text in ["@सीता", "मेला", "@Sita mela @Seeta"] { _ = publish(ann, text) }
    expect marked_in_inbox(ann, limit: each(1, 50)) == ["Sita|mela|Seeta", "मेला", "सीता"]
  })
}

test "a post has at most 20 mentions, and one that's too long means nobody" with scenarios {
  with_tables(() => {
    ann = sign_up("ann", "a b c d e f g")
    expect statuses(publish(ann, "@ann ".repeat(20))).size == 20
    expect ann.post("/posts", text_body("@ann ".repeat(21))).status() == 400
    expect statuses(publish(ann, "@a_b_c_d_e_f @a_b_c_d_e_f_g")) == ["notified", "unknown"]
  })
}
