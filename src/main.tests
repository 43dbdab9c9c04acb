// These tests run the real server on a simulated network, disk and clock.
import json
import server/scenarios { Reply, TestClient, anonymous, as_user, kill, start }

with scenarios

fn with_server(scene: fn()) {
  scenarios.run(main, settings: ["HEAD_NAME=head", "HEAD_PASSWORD=head password"], scene)
}

fn log_in(name: Str) -> TestClient {
  login = json.object().put("name", name).put("password", "{name} password").finish()
  as_user(name).with_login(anonymous().post("/login", login))
}

fn hotel_form(name: Str, district: Str, class: Str) -> Text {
  json.object().put("name", name).put("district", district).put("class", class).finish()
}

test "a registered hotel survives a crash, and strangers can't see it" {
  with_server(() => {
    head = log_in("head")
    expect head.post("/hotels", hotel_form("Palms", "North", "Luxury")).status() == 201

    kill()
    start([])
    expect head.get("/hotels").text_at("hotels.0.name") == "Palms"
    expect anonymous().get("/hotels").status() == 401
  })
}

test "the register has each hotel once, and one spelling of each district and class" {
  with_server(() => {
    head = log_in("head")
    _ = head.post("/hotels", hotel_form("Palms", "North", "Luxury"))
    expect head.post("/hotels", hotel_form("PALMS", "South", "Budget")).status() == 409
    expect head.post("/hotels", hotel_form("Reef", "North ", "Budget")).status() == 400
    expect head.post("/hotels", hotel_form("", "North", "Budget")).status() == 400

    reef = head.post("/hotels", hotel_form("Reef", "north", "LUXURY"))
    expect reef.text_at("district") == "North" and reef.text_at("class") == "Luxury"
  })
}
