// Filing, correcting and reading a hotel's returns.
import server/scenarios
import ../main { with_server }
import ./calls { log_in, open_hotel }
import ./forms { hotel_form }

with scenarios

// Every scene begins on 2027-03-01.
test "a hotel files, corrects and withdraws its return for a month that has ended" {
  with_server(() => {
    palms = open_hotel(log_in("head"), "palms", "North", "Luxury")
    expect palms.file("2027-02", 100).status() == 200 and palms.file("2027-02", 120).status() == 200
    expect palms.client.get("/returns").json_at("returns")
      == `[{"month":"2027-02","district":"North","class":"Luxury","guest_nights":120}]`

    expect palms.file("2027-03", 1).status() == 400 and palms.file("1999-12", 1).status() == 400
    expect palms.file("2027-13", 1).status() == 404
    expect palms.file("2027-01", -1).status() == 400
    expect palms.file("2027-01", 10_000_001).status() == 400

    expect palms.client.delete("/returns/2027-02").status() == 204
    expect palms.client.delete("/returns/2027-02").status() == 404
  })
}

test "staff can read a hotel's returns but not file them, and other hotels can do neither" {
  with_server(() => {
    head = log_in("head")
    palms = open_hotel(head, "palms", "North", "Luxury")
    reef = open_hotel(head, "reef", "North", "Luxury")
    _ = palms.file("2027-01", 100)

    expect head.get("/hotels/{palms.hotel}/returns").int_at("returns.0.guest_nights") == 100
    expect head.put("/returns/2027-01", `{"guest_nights":1}`).status() == 403
    expect reef.client.get("/hotels/{palms.hotel}/returns").status() == 403
    expect reef.client.get("/returns").int_at("returns.size") == 0
  })
}

test "regrading a hotel leaves its earlier returns in their class" {
  with_server(() => {
    head = log_in("head")
    palms = open_hotel(head, "palms", "North", "Luxury")
    _ = palms.file("2027-01", 100)
    expect head.put("/hotels/{palms.hotel}", hotel_form("palms", "North", "Budget")).status() == 200
    _ = palms.file("2027-02", 100)

    filed = palms.client.get("/returns")
    expect filed.text_at("returns.0.class") == "Luxury"
    expect filed.text_at("returns.1.class") == "Budget"
  })
}

test "a correction keeps its return's district and class, and a new return takes the hotel's" {
  with_server(() => {
    head = log_in("head")
    palms = open_hotel(head, "palms", "East", "Inn")
    _ = palms.file("2026-01", 100)
    expect head.put("/hotels/{palms.hotel}", hotel_form("palms", "East", "Resort")).status() == 200

    corrected = `{"month":"2026-01","district":"East","class":"Inn","guest_nights":101}`
    expect palms.file("2026-01", 101).body == corrected
    expect palms.client.get("/returns").json_at("returns.0") == corrected
    expect palms.file("2026-02", 90).text_at("class") == "Resort"

    expect palms.client.delete("/returns/2026-01").status() == 204
    expect palms.file("2026-01", 101).text_at("class") == "Resort"
  })
}
