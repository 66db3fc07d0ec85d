// Adding members, and what other routes share with that: names, idempotency keys and paging.
import server/scenarios { Reply }
import ./helpers {
  add_member, bad_field, contest_body, named, new_club, refusal, secretary, stranger, with_server,
}

with scenarios

test "the secretary adds members, who need a name" {
  with_server(() => {
    expect secretary().post("/members", named("Amina")).status() == 201
    expect secretary().post("/members", named("  ")).status() == 400
    expect stranger().post("/members", named("Brian")).status() == 401
  })
}

test "a name or a title has up to 200 characters, however many bytes they take" {
  with_server(() => {
    _ = new_club()
    (longest, too_long) = ("ũ".repeat(200), "ũ".repeat(201))
    for path in ["/members", "/seasons"] {
      expect secretary().post(path, named(longest)).status() == 201
      expect bad_field(secretary().post(path, named(too_long))) == "400 name"
    }

    body = contest_body().replace("Humorous speeches", longest)
    expect secretary().post("/contests", body).status() == 201
    expect bad_field(secretary().post("/contests", body.replace(longest, too_long))) == "400 title"
  })
}

fn add_eight_members() {
  for name in ["Amina", "Brian", "Chebet", "Juma", "Kamau", "Lulu", "Wanjiru", "Otieno"] {
    _ = add_member(name)
  }
}

test "a member, a season or a contest that's sent twice under one key is added once" {
  with_server(() => {
    add_eight_members()
    for (path, body, id) in [
      ("/members", named("Daudi"), 9),
      ("/seasons", named("2027"), 1),
      ("/contests", contest_body(), 1),
    ] {
      for _ in 0..2 {
        added = secretary().with_key("add{path}").post(path, body)
        expect added.status() == 201 and added.int_at("id") == id
      }

      expect secretary().get(path).int_at("items.size") == id
    }

    reused = secretary().with_key("add/members")
    expect refusal(reused.post("/members", named("Njeri"))) == "409 key_reused"
    namesake = secretary().post("/members", named("Daudi"))
    expect namesake.status() == 201 and namesake.int_at("id") == 10
  })
}

fn names_on(page: Reply) -> List<Text> {
  List.filled_by(Size(page.int_at("items.size")), at => page.text_at("items.{at}.name"))
}

test "a list comes a page at a time, with 1 to 100 items on each" {
  with_server(() => {
    add_eight_members()
    first = secretary().get("/members?limit=3")
    expect names_on(first) == ["Amina", "Brian", "Chebet"]
    second = secretary().get("/members?limit=3&after={first.text_at("next")}")
    expect names_on(second) == ["Juma", "Kamau", "Lulu"]
    third = secretary().get("/members?limit=3&after={second.text_at("next")}")
    expect names_on(third) == ["Wanjiru", "Otieno"]
    expect not third.body.contains(`"next"`)

    expect secretary().get("/seasons?limit=100").status() == 200
    for limit in [0, 101] {
      expect bad_field(secretary().get("/seasons?limit={limit}")) == "400 limit"
    }
  })
}
