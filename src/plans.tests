import server/scenarios { TestClient }
import ./helpers {
  choose, id_of, marked_in_inbox, pages_of, publish, put_two_ending_lists, reader_of, reject,
  save_search, sign_up, with_sample_sounds,
}

with scenarios

// Returns a post of 300 ways to spell the word, which no other `number` gives.
fn many_spellings(word: Str, number: Int) -> Text {
  silent = "\u{94d}\u{901}\u{903}\u{981}\u{983}\u{9cd}\u{a01}\u{a03}\u{a71}\u{bcd}".char_list()
  List
    .filled_by(300, i => {
      digits = (number * 300 + i).zero_pad(5)
      word + digits.bytes.map(digit => "{silent[Int(digit - '0')]}").join("")
    })
    .join(" ")
}

fn is_scanned(reader: TestClient) -> Bool {
  reader.get("/inbox?limit=1").text_at("next").starts_with(scan_mark)
}

test "a flood makes only its own readers scan, and they still get each post once and in order" {
  set_time_limit(120s)
  with_sample_sounds(() => {
    (ann, bo, mal) = (sign_up("ann", "Sita"), sign_up("bo", "Sita"), sign_up("mal"))
    for ward in 0..50 { _ = save_search(ann, "Rampur ward {ward} mela ki khabar") }
    _ = save_search(bo, "mela")
    _ = reject(ann, "रामपुर")
    news = "ward 7 mela ki khabar"
    oldest = publish(mal, "@Sita Raampoor {news}").text_at("id")
    _ = publish(mal, "ராம்பூர் {news}")
    expect not is_scanned(ann) and marked_in_inbox(ann).size == 2

    // A scan for these searches takes 10 such posts at a time. So the choice comes in the middle of
    // one, and brings in a post whose spelling none of the others has.
    var expected: List<Text> = ["ராம்பூர் {news}"]
    for number in 0..30 {
      text = many_spellings("rampur", number)
      _ = publish(mal, "{text} {news}, रामपुर {news}")
      expected.push("{text.cut_last(' ').1 else ""} {news}")
      if number == 15 {
        expect choose(mal, oldest, id_of("ann")).status() == 200
        expected.push("Sita|Raampoor {news}")
      }
    }

    expect is_scanned(ann) and not is_scanned(bo)
    expect 1 < ann.get("/inbox").int_at("items.size") < 15
    expect marked_in_inbox(ann) == expected.reversed()
  })
}

// How many posts each page of a scan takes, of posts that all match.
fn scanned_sizes(reader: TestClient) -> List<Int> {
  pages_of(reader, "/inbox?limit=200", scan_mark).map(page => Int(page.at("items").items().count()))
}

test "a scan's page ends sooner once there are bases to read too" {
  set_time_limit(120s)
  with_sample_sounds(() => {
    searches: List<Text> = List.filled(50, "mela ki khabar aaj ka din")
    posts = List.filled_by(
      24,
      number => "{many_spellings("x", number).replace(" ", "ला ")} {searches[0]}",
    )
    (reader, _) = reader_of(posts, searches)
    expect scanned_sizes(reader) == [10, 10, 4]

    put_two_ending_lists()
    expect scanned_sizes(reader) == [8, 8, 8]
  })
}
