import server/scenarios { kill, start }
import ./helpers { log_in, marked_in_inbox, publish, save_search, sign_up, with_tables }

with scenarios

test "a search finds its name in every script, marked as it was written" {
  with_tables(() => {
    (ann, bo) = (sign_up("ann"), sign_up("bo"))
    _ = publish(bo, "🎉 कल रामपुर में मेला।")
    search = save_search(ann, "Rampur")
    for text in ["ராம்பூர் (RAAMPOOR)", "Raipur, रामपुरी", "রামপুর"] { _ = publish(bo, text) }

    expect marked_in_inbox(ann) == ["রামপুর", "ராம்பூர்|RAAMPOOR", "रामपुर"]
    expect ann.get("/inbox").json_at("items.2.highlights")
      == "[\{\"start\":5,\"end\":11,\"text\":\"रामपुर\",\"search\":\"{search}\"}]"
    expect marked_in_inbox(bo).is_empty()

    kill()
    start([])
    expect marked_in_inbox(ann).size == 3
  })
}

test "a post that matches several searches comes once" {
  with_tables(() => {
    ann = sign_up("ann")
    for text in ["Ujjwala Yojana", "ಯೋಜನಾ", "रामपुर"] { _ = save_search(ann, text) }
    _ = publish(ann, "Rampur: उज्ज्वला  योजना")
    _ = publish(ann, "उज्ज्वला की बात")
    expect marked_in_inbox(ann) == ["Rampur|उज्ज्वला  योजना|योजना"]
  })
}

test "the inbox follows the tables, the searches and the board as they change" {
  with_tables(() => {
    (ann, admin) = (sign_up("ann"), log_in("admin"))
    search = save_search(ann, "Lucknow")
    id = publish(ann, "लखनऊ").text_at("id")
    _ = publish(ann, "LUCKNOW")
    expect marked_in_inbox(ann) == ["LUCKNOW"]

    _ = admin.put("/exceptions/Lucknow", `{"readings":["l a kh n a uu"]}`)
    expect marked_in_inbox(ann) == ["LUCKNOW", "लखनऊ"]
    _ = ann.delete("/posts/{id}")
    expect marked_in_inbox(ann) == ["LUCKNOW"]
    _ = ann.delete("/searches/{search}")
    expect marked_in_inbox(ann).is_empty()
  })
}

test "pages list every post once, newest first" {
  with_tables(() => {
    ann = sign_up("ann")
    _ = save_search(ann, "Rampur")
    texts = ["rampur", "रामपुर raampur", "raampur", "rampur রামপুর", "रामपुर"]
    for text in texts { _ = publish(ann, text) }
    expected = texts.reversed().map(text => text.replace(" ", "|"))
    expect marked_in_inbox(ann, limit: each(1, 2, 5)) == expected
  })
}

test "a page that has tried many posts ends early, and the next goes on from there" {
  with_tables(() => {
    ann = sign_up("ann")
    _ = save_search(ann, "Ram Nagar")
    _ = publish(ann, "राम नगर")
    for _ in 0..max_posts_tried { _ = publish(ann, "nagar ram") }
    expect ann.get("/inbox").int_at("items.size") == 0
    expect marked_in_inbox(ann) == ["राम नगर"]
  })
}
