import server/scenarios { TestClient, kill, start }
import ./helpers {
  choose, id_of, log_in, marked_in_inbox, pages_of, publish, reader_of, reject, save_search,
  sign_up, text_body, with_all_samples, with_empty_board, with_sample_sounds,
}

with scenarios

test "a search finds its name in every script, marked as it was written" {
  with_sample_sounds(() => {
    (ann, bo) = (sign_up("ann"), sign_up("bo"))
    _ = publish(bo, "🎉 कल रामपुर में मेला।")
    search = save_search(ann, "Rampur")
    for text in ["ராம்பூர் (RAAMPOOR)", "Raipur, रामपुरी", "রামপুর"] { _ = publish(bo, text) }

    expect marked_in_inbox(ann) == ["রামপুর", "ராம்பூர்|RAAMPOOR", "रामपुर"]
    expect ann.get("/inbox").json_at("items.2.highlights")
      == "[\{\"start\":5,\"end\":11,\"text\":\"रामपुर\",\"search\":\"{search}\"}]"
    expect marked_in_inbox(bo).is_empty()

    kill()
    start([])
    expect marked_in_inbox(ann).size == 3
  })
}

test "a zero-width space doesn't part a letter from its vowel sign, or from the rest of a name" {
  with_sample_sounds(() => {
    (ann, bo) = (sign_up("ann"), sign_up("bo", "Ram"))
    for text in ["Ram", "Sita"] { _ = save_search(ann, text) }
    for text in ["सीत\u{200b}\u{93e}", "राम\u{200b}\u{942}", "राम\u{200b}पुर"] {
      _ = publish(ann, text)
    }

    expect marked_in_inbox(ann) == ["सीत\u{200b}\u{93e}"]

    _ = publish(ann, "@राम\u{200b}\u{942}")
    expect marked_in_inbox(bo).is_empty()
  })
}

test "a name is found with a zero-width space in it, but not with Korean's filler" {
  with_all_samples(() => {
    text = each("Ram_pur", "Rampur_")
    (reader, _) =
      reader_of([text.replace("_", "\u{200b}"), text.replace("_", "\u{3164}")], ["Rampur"])
    expect marked_in_inbox(reader) == [text.replace("_", "\u{200b}")]

    page = reader.get("/inbox")
    expect page.int_at("items.0.highlights.0.start") == 0
    expect page.int_at("items.0.highlights.0.end") == 7
  })
}

test "a name is found after a keycap or ℹ, but not after a plain digit" {
  with_all_samples(() => {
    (reader, writer) = (sign_up("reader"), sign_up("writer"))
    _ = save_search(reader, "Rampur")
    for (text, start, end) in [
      ("1\u{fe0f}\u{20e3}Rampur", 3, 9),
      ("\u{2139}\u{fe0f}रामपुर", 2, 8),
      ("Sitapur2\u{20e3}Rampur", 9, 15),
    ] {
      id = publish(writer, text).text_at("id")
      page = reader.get("/inbox")
      expect page.text_at("items.0.post.id") == id
      expect page.int_at("items.0.highlights.0.start") == start
      expect page.int_at("items.0.highlights.0.end") == end
    }

    _ = publish(writer, "1Rampur")
    expect marked_in_inbox(reader) == ["Rampur", "रामपुर", "Rampur"]
  })
}

test "a keycap or ℹ is no part of a search or a rejection" {
  with_all_samples(() => {
    reader = sign_up("reader")
    emoji = each("📍", "1\u{fe0f}\u{20e3}", "\u{2139}")
    for path in ["/searches", "/rejections"] {
      expect reader.post(path, text_body(emoji)).status() == 400
    }

    _ = save_search(reader, "{emoji}Rampur")
    _ = publish(reader, "Raampoor रामपुर")
    _ = reject(reader, "Raampoor{emoji}")
    expect marked_in_inbox(reader) == ["रामपुर"]
  })
}

test "a post that matches several searches comes once" {
  with_sample_sounds(() => {
    ann = sign_up("ann")
    for text in ["Ujjwala Yojana", "ಯೋಜನಾ", "रामपुर"] { _ = save_search(ann, text) }
    _ = publish(ann, "Rampur: उज्ज्वला  योजना")
    _ = publish(ann, "उज्ज्वला की बात")
    expect marked_in_inbox(ann) == ["Rampur|उज्ज्वला  योजना|योजना"]
  })
}

test "the inbox follows the tables, the searches and the board as they change" {
  with_sample_sounds(() => {
    (ann, admin) = (sign_up("ann"), log_in("admin"))
    search = save_search(ann, "Lucknow")
    id = publish(ann, "लखनऊ").text_at("id")
    _ = publish(ann, "LUCKNOW")
    expect marked_in_inbox(ann) == ["LUCKNOW"]

    _ = admin.put("/exceptions/Lucknow", `{"readings":["l a kh n a uu"]}`)
    expect marked_in_inbox(ann) == ["LUCKNOW", "लखनऊ"]
    _ = ann.delete("/posts/{id}")
    expect marked_in_inbox(ann) == ["LUCKNOW"]
    _ = ann.delete("/searches/{search}")
    expect marked_in_inbox(ann).is_empty()
  })
}

test "a word of over 64 characters matches nothing, in a post or a name, though it sounds alike" {
  with_sample_sounds(() => {
    (ann, _) = (sign_up("ann"), sign_up("bo", "k".repeat(65)))
    _ = save_search(ann, "k".repeat(64))
    for size in [63, 64, 65] { _ = publish(ann, "k".repeat(size)) }
    expect marked_in_inbox(ann) == ["k".repeat(64), "k".repeat(63)]
    expect publish(ann, "@" + "k".repeat(64)).text_at("mentions.0.status") == "unknown"
  })
}

test "pages list every post once, newest first" {
  with_sample_sounds(() => {
    ann = sign_up("ann")
    _ = save_search(ann, "Rampur")
    texts = ["rampur", "रामपुर raampur", "raampur", "rampur রামপুর", "रामपुर"]
    for text in texts { _ = publish(ann, text) }
    expected = texts.reversed().map(text => text.replace(" ", "|"))
    expect marked_in_inbox(ann, limit: each(1, 2, 5)) == expected
  })
}

test "a page that has tried many posts ends early, and the next goes on from there" {
  with_sample_sounds(() => {
    ann = sign_up("ann")
    _ = save_search(ann, "Ram Nagar")
    _ = publish(ann, "राम नगर")
    for _ in 0..plans.max_leads { _ = publish(ann, "nagar ram") }
    expect ann.get("/inbox").int_at("items.size") == 0
    expect marked_in_inbox(ann) == ["राम नगर"]
  })
}

// For each page, the id of each post and how many highlights it has.
fn highlight_counts(reader: TestClient) -> List<List<(Text, Int)>> {
  pages_of(reader, "/inbox?limit=50").map(page => page.at("items").items().map(item => {
    (item.at("post").at("id").text(), Int(item.at("highlights").items().count()))
  }))
}

// Posts "a" that many times, and returns the post's id with the count.
fn post_many(writer: TestClient, count: Int) -> (Text, Int) {
  (publish(writer, "a ".repeat(count)).text_at("id"), count)
}

test "a page ends at 10,000 highlights, and the next ones have each other post once" {
  with_empty_board(() => {
    ann = sign_up("ann")
    _ = save_search(ann, "a")

    // The first page reaches 10,000 exactly, the second stops one short and then passes it, and the
    // third reaches it with nothing left.
    full: List<Int> = [2_000, 2_000, 2_000, 2_000]
    counts = [full + [2_000], full + [1_999, 2], full + [2_000]]
    posted = counts.reversed().map(page => page.reversed().map(count => post_many(ann, count)))
    expect highlight_counts(ann) == posted.reversed().map(page => page.reversed())
  })
}

test "a post with over 10,000 highlights comes whole and once, even if a late choice moved it" {
  with_empty_board(() => {
    (ann, _) = (sign_up("ann", "Ram"), sign_up("bo", "Ram"))
    for _ in 0..6 { _ = save_search(ann, "a") }
    oldest = post_many(ann, 1).0
    large = publish(ann, "@Ram" + " a".repeat(1_998)).text_at("id")
    newest = post_many(ann, 1).0
    expect highlight_counts(ann) == [[(newest, 6), (large, 11_988)], [(oldest, 6)]]

    // The first page now ends at the choice. The second meets the post again at its old place, and
    // ends there without listing it.
    expect choose(ann, large, id_of("ann")).status() == 200
    expect highlight_counts(ann) == [[(large, 11_989)], [(newest, 6)], [(oldest, 6)]]
  })
}

test "a page isn't huge when its few highlights are long" {
  with_empty_board(() => {
    ann = sign_up("ann")
    for _ in 0..50 { _ = save_search(ann, "a a") }
    for _ in 0..50 { _ = publish(ann, "a{"🙂".repeat(3_998)}a") }
    expect ann.get("/inbox").body.size < 3_000_000
    expect highlight_counts(ann).map(page => page.map(it => it.1)) == List.filled(25, [50, 50])
  })
}
