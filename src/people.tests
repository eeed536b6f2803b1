import server/scenarios { anonymous }
import ./helpers { id_of, log_in, people_meant, publish, sign_up, with_sample_sounds }

with scenarios

test "people are found by any part of either name, in any script, and once each" {
  with_sample_sounds(() => {
    ann = sign_up("ann", "राम कुमार")
    _ = sign_up("bo", "Kumar Raam")
    _ = sign_up("ram_7", "ராம்")
    expect people_meant(ann, "Ram") == ["ann", "bo", "ram_7"]
    expect people_meant(ann, "Ram Kumar") == ["ann"]
    expect people_meant(ann, "@ram_7") == ["ram_7"]
    expect people_meant(ann, "Sita").is_empty()
    expect anonymous().get("/people?name=Ram").status() == 401
  })
}

test "a member changes their full name, which their posts show" {
  with_sample_sounds(() => {
    ann = sign_up("ann", "Sita")
    id = publish(ann, "mela").text_at("id")
    expect ann.put("/me", `{"full_name":"Gita"}`).status() == 200
    expect people_meant(ann, "सीता").is_empty() and people_meant(ann, "गीता") == ["ann"]
    expect anonymous().get("/posts/{id}").text_at("writer.full_name") == "Gita"
    expect anonymous().get("/people/{id_of("ann")}").text_at("full_name") == "Gita"
    expect publish(log_in("admin"), "mela").text_at("writer.name") == "admin"
  })
}
