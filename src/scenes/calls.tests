// The calls that scenes make of the server, and what they read from its replies.
import json { Json }
import server/scenarios { Reply, TestClient, anonymous, as_user }
import ../percent { Changes }
import ../survey { Return }
import ./forms { hotel_form, january }

pub fn log_in(name: Str) -> TestClient {
  login = json.object().put("name", name).put("password", "{name} password").finish()
  as_user(name).with_login(anonymous().post("/login", login))
}

pub fn accept(name: Str, invited: Reply) -> Reply {
  form = json.object().put("code", invited.text_at("code")).put("password", "{name} password")
  anonymous().post("/join", form.finish())
}

pub fn join(name: Str, invited: Reply) -> TestClient {
  expect accept(name, invited).status() == 204
  log_in(name)
}

pub fn invite_statistician(head: TestClient, name: Str) -> Reply {
  head.post("/accounts", json.object().put("name", name).put("role", "statistician").finish())
}

pub fn invite_hotelier(head: TestClient, name: Str, hotel: Str) -> Reply {
  form = json.object().put("name", name).put("role", "hotel").put("hotel", hotel)
  head.post("/accounts", form.finish())
}

data AccountList is Json { accounts: List<ListedAccount> }
data ListedAccount { id: Text, name: Text }

// Each account's id, by its name.
pub fn accounts_of(head: TestClient) -> Map<Text, Text> {
  listed = json.decode<AccountList>(head.get("/accounts").body).accounts
  Map.of(listed, account => (account.name, account.id))
}

pub fn remove_account(head: TestClient, name: Str) -> Reply {
  head.delete("/accounts/{accounts_of(head)[name]}")
}

pub data Hotelier { client: TestClient, hotel: Text }

// Registers a hotel, and gives it an account of the same name.
pub fn open_hotel(head: TestClient, name: Str, district: Str, class: Str) -> Hotelier {
  hotel = head.post("/hotels", hotel_form(name, district, class)).text_at("id")
  Hotelier { client: join(name, invite_hotelier(head, name, hotel)), hotel }
}

pub fn Hotelier.file(self, month: Str, guest_nights: Int) -> Reply {
  @client.put("/returns/{month}", json.object().put("guest_nights", guest_nights).finish())
}

// Registers these returns' hotels, and amends each one whenever its next return needs that.
pub fn file_all(head: TestClient, filed: [Return]) -> Map<Text, Hotelier> {
  var hotels = Map<Text, Hotelier>(), forms = Map<Text, Text>()
  for Return { hotel, block, nights } in filed {
    name = "hotel{hotels.keys().find(hotel) else hotels.size}"
    form = hotel_form(name, block.district, block.class)
    if not hotels.has(hotel) {
      hotels[hotel] = open_hotel(head, name, block.district, block.class)
    } else if form != forms[hotel] {
      expect head.put("/hotels/{hotels[hotel].hotel}", form).status() == 200
    }

    forms[hotel] = form
    expect hotels[hotel].file("{block.month}", nights).status() == 200
  }

  hotels
}

pub fn stage(client: TestClient, tables: [Text] = [january()]) -> Reply {
  client.post("/releases", `{"title":"Guest nights","tables":[` + tables.join(",") + "]}")
}

pub fn approve(client: TestClient, id: Str) -> Reply { client.post("/releases/{id}/approve", "") }

pub fn reject(client: TestClient, id: Str, note: Str) -> Reply {
  client.post("/releases/{id}/reject", json.object().put("note", note).finish())
}

pub data PublicTables is Json { tables: List<PublicFigures> }

pub data PublicFigures {
  rows: List<Text>,
  columns: List<Text>,
  guest_nights: List<List<Int?>>,
  change_percent: Changes?,
}

pub fn public_figures(id: Str, table: Int = 0) -> Text {
  anonymous().get("/publications/{id}").json_at("tables.{table}.guest_nights")
}

pub fn public_changes(id: Str, table: Int = 0) -> Text {
  anonymous().get("/publications/{id}").json_at("tables.{table}.change_percent")
}

pub fn lines_at(path: Str) -> List<Text> {
  anonymous().get(path).body.trim_prefix("\u{feff}").lines().map(line => Text(line))
}

pub fn sheet_of_changes(id: Str) -> List<Text> {
  lines_at("/publications/{id}/tables/1/changes/csv")
}
