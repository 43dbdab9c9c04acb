// These tests run the real server on a simulated network, disk and clock.
import json
import server/scenarios { Reply, TestClient, anonymous, as_user, kill, start }

with scenarios

fn with_server(scene: fn()) {
  scenarios.run(main, settings: ["HEAD_NAME=head", "HEAD_PASSWORD=head password"], scene)
}

fn log_in(name: Str) -> TestClient {
  login = json.object().put("name", name).put("password", "{name} password").finish()
  as_user(name).with_login(anonymous().post("/login", login))
}

fn hotel_form(name: Str, district: Str, class: Str) -> Text {
  json.object().put("name", name).put("district", district).put("class", class).finish()
}

fn join(name: Str, invited: Reply) -> TestClient {
  form = json.object().put("code", invited.text_at("code")).put("password", "{name} password")
  expect anonymous().post("/join", form.finish()).status() == 204
  log_in(name)
}

fn invite_statistician(head: TestClient, name: Str) -> Reply {
  head.post("/accounts", json.object().put("name", name).put("role", "statistician").finish())
}

fn invite_hotelier(head: TestClient, name: Str, hotel: Str) -> Reply {
  form = json.object().put("name", name).put("role", "hotel").put("hotel", hotel)
  head.post("/accounts", form.finish())
}

test "a registered hotel survives a crash, and strangers can't see it" {
  with_server(() => {
    head = log_in("head")
    expect head.post("/hotels", hotel_form("Palms", "North", "Luxury")).status() == 201

    kill()
    start([])
    expect head.get("/hotels").text_at("hotels.0.name") == "Palms"
    expect anonymous().get("/hotels").status() == 401
  })
}

test "the register has each hotel once, and one spelling of each district and class" {
  with_server(() => {
    head = log_in("head")
    _ = head.post("/hotels", hotel_form("Palms", "North", "Luxury"))
    expect head.post("/hotels", hotel_form("PALMS", "South", "Budget")).status() == 409
    expect head.post("/hotels", hotel_form("Reef", "North ", "Budget")).status() == 400
    expect head.post("/hotels", hotel_form("", "North", "Budget")).status() == 400

    reef = head.post("/hotels", hotel_form("Reef", "north", "LUXURY"))
    expect reef.text_at("district") == "North" and reef.text_at("class") == "Luxury"
  })
}

test "only the head invites, and a code works once" {
  with_server(() => {
    head = log_in("head")
    invited = invite_statistician(head, "sam")
    sam = join("sam", invited)
    again = json.object().put("code", invited.text_at("code")).put("password", "another password")
    expect anonymous().post("/join", again.finish()).status() == 403

    palms = sam.post("/hotels", hotel_form("Palms", "North", "Luxury")).text_at("id")
    expect invite_hotelier(sam, "pat", palms).status() == 403
    expect invite_hotelier(head, "pat", "nowhere").status() == 404
    expect head.post("/accounts", `{"name":"pat","role":"hotel"}`).status() == 400
    expect head.post("/accounts", `{"name":"pat","role":"head"}`).status() == 400

    pat = join("pat", invite_hotelier(head, "pat", palms))
    expect pat.get("/hotels").status() == 403 and pat.get("/accounts").status() == 403
    expect head.get("/accounts").int_at("accounts.size") == 3
  })
}

test "a removed account, or an old password, no longer works" {
  with_server(() => {
    head = log_in("head")
    invited = invite_statistician(head, "sam")
    sam = join("sam", invited)
    expect head.delete("/accounts/{invited.text_at("id")}").status() == 204
    expect sam.get("/hotels").status() == 401

    change = `{"old_password":"head password","new_password":"a newer password"}`
    expect head.post("/password", change).status() == 200
    expect anonymous().post("/login", `{"name":"head","password":"head password"}`).status() == 401
  })
}
