import server/scenarios { TestClient, anonymous }
import ./helpers { id_of, log_in, publish, sign_up, with_sample_sounds }

with scenarios

// Reads every page, one person at a time.
fn names_found(asker: TestClient, name: Str) -> List<Text> {
  var names = List<Text>(), from = ""
  loop {
    page = json.parse(asker.get("/people?name={name.percent_encode()}&limit=1&from={from}").body)
    for person in page.at("people").items() { names.push(person.at("name").text()) }
    from = page.at("next").opt_text() else return names.sorted()
  }
}

test "people are found by any part of either name, in any script, and once each" {
  with_sample_sounds(() => {
    ann = sign_up("ann", "राम कुमार")
    _ = sign_up("bo", "Kumar Raam")
    _ = sign_up("ram_7", "ராம்")
    expect names_found(ann, "Ram") == ["ann", "bo", "ram_7"]
    expect names_found(ann, "Ram Kumar") == ["ann"]
    expect names_found(ann, "@ram_7") == ["ram_7"]
    expect names_found(ann, "Sita").is_empty()
    expect anonymous().get("/people?name=Ram").status() == 401
  })
}

test "a member changes their full name, which their posts show" {
  with_sample_sounds(() => {
    ann = sign_up("ann", "Sita")
    id = publish(ann, "mela").text_at("id")
    expect ann.put("/me", `{"full_name":"Gita"}`).status() == 200
    expect names_found(ann, "सीता").is_empty() and names_found(ann, "गीता") == ["ann"]
    expect anonymous().get("/posts/{id}").text_at("writer.full_name") == "Gita"
    expect anonymous().get("/people/{id_of("ann")}").text_at("full_name") == "Gita"
    expect publish(log_in("admin"), "mela").text_at("writer.name") == "admin"
  })
}
