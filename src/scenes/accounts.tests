// Inviting, logging in and removing accounts.
import json
import random
import tasks
import server/scenarios { Reply, TestClient, anonymous, kill, start }
import ../islands
import ../main { with_server }
import ./calls {
  accept, accounts_of, approve, invite_hotelier, invite_statistician, join, log_in, public_figures,
  remove_account, stage,
}
import ./forms { hotel_form, january }
import ./places { three_inns }

with scenarios

test "only the head invites, and a code works once" {
  with_server(() => {
    head = log_in("head")
    invited = invite_statistician(head, "sam")
    sam = join("sam", invited)
    again = json.object().put("code", invited.text_at("code")).put("password", "another password")
    expect anonymous().post("/join", again.finish()).status() == 403

    palms = sam.post("/hotels", hotel_form("Palms", "North", "Luxury")).text_at("id")
    expect invite_hotelier(sam, "pat", palms).status() == 403
    expect invite_hotelier(head, "pat", "nowhere").status() == 404
    expect head.post("/accounts", `{"name":"pat","role":"hotel"}`).status() == 400
    expect head.post("/accounts", `{"name":"pat","role":"head"}`).status() == 400

    pat = join("pat", invite_hotelier(head, "pat", palms))
    expect pat.get("/hotels").status() == 403 and pat.get("/accounts").status() == 403
    expect head.get("/accounts").int_at("accounts.size") == 3
  })
}

test "a name that has an open invitation can't be invited again" {
  with_server(() => {
    head = log_in("head")
    palms = head.post("/hotels", hotel_form("Palms", "North", "Luxury")).text_at("id")
    id = invite_hotelier(head, "pat", palms).text_at("id")
    expect invite_hotelier(head, "pat", palms).status() == 409
    expect invite_statistician(head, "PAT").status() == 409

    expect head.delete("/accounts/{id}").status() == 204
    expect invite_statistician(head, "pat").status() == 201
  })
}

test "an invitation ends with its account" {
  with_server(() => {
    head = log_in("head")
    invited = invite_statistician(head, "sam")
    expect head.delete("/accounts/{invited.text_at("id")}").status() == 204

    form = json.object().put("code", invited.text_at("code")).put("password", "sam password")
    expect anonymous().post("/join", form.finish()).status() == 403
  })
}

test "a new head can remove the old one, but not themselves" {
  with_server(() => {
    old_head = log_in("head")
    kill()
    start(["HEAD_NAME=next", "HEAD_PASSWORD=next password"])

    new_head = log_in("next")
    listed = new_head.get("/accounts")
    for at in 0..2 {
      expected = if listed.text_at("accounts.{at}.name") == "head" { 204 } else { 403 }
      expect new_head.delete("/accounts/{listed.text_at("accounts.{at}.id")}").status() == expected
    }

    expect old_head.get("/releases").status() == 401
  })
}

fn add_head(name: Str) -> TestClient {
  kill()
  start(["HEAD_NAME={name}", "HEAD_PASSWORD={name} password"])
  log_in(name)
}

test "a removed head can't get back in with an invitation's code that they kept" {
  with_server(() => {
    head = log_in("head")
    sam = join("sam", invite_statistician(head, "sam"))
    spare = invite_statistician(head, "spare")
    _ = invite_statistician(head, "other")

    next = add_head("next")
    expect remove_account(next, "other").status() == 204
    expect accounts_of(next).keys().sorted() == ["head", "next", "sam", "spare"]

    expect remove_account(next, "head").status() == 204
    refused = accept("spare", spare)
    expect refused.status() == 403 and refused.text_at("error") == "bad_code"
    expect accounts_of(next).keys().sorted() == ["next", "sam"]
    expect invite_statistician(next, "spare").status() == 201
    expect sam.get("/hotels").status() == 200
  })
}

// `codes` has every invitation that's unused, even if its account has gone.
data Roster {
  heads: Map<Text, TestClient>,
  joined: Set<Text> = Set(),
  waiting: Set<Text> = Set(),
  codes: Map<Text, Reply> = Map(),
}

fn Roster.names(self) -> List<Text> { (@heads.keys() + @joined.keys() + @waiting.keys()).sorted() }

fn Roster.try_code(edit self, name: Text) {
  invited = @codes.swap_remove(name) else panic("it's been invited")
  is_open = @waiting.swap_remove(name)
  expect accept(name, invited).status() == if is_open { 204 } else { 403 }
  if is_open { @joined.add(name) }
}

fn Roster.remove(edit self, by: Str, name: Str) {
  expect remove_account(@heads[by], name).status() == if name == by { 403 } else { 204 }
  if name == by { return }
  if @heads.swap_remove(name) is not none { @waiting = Set() }
  _ = @joined.swap_remove(name)
  _ = @waiting.swap_remove(name)
}

test "a code works just until its account or any head is removed, whoever invited it" (seed: u64) {
  var rng = random.new(seed)
  with_server(() => {
    var roster = Roster { heads: Map.of_pairs([("head", log_in("head"))]) }
    palms = roster.heads["head"].post("/hotels", hotel_form("Palms", "North", "Inn")).text_at("id")
    for step in 0..12 {
      (name, by) = ("person{step}", islands.pick(edit rng, roster.heads.keys()))
      match rng.below(7) {
        0 | 1 => roster.heads[name] = add_head(name)
        2 => if not roster.codes.is_empty() {
          roster.try_code(islands.pick(edit rng, roster.codes.keys()))
        }
        3 | 4 => roster.remove(by, islands.pick(edit rng, roster.names()))
        else => {
          roster.waiting.add(name)
          roster.codes[name] = if rng.below(2) == 0 {
            invite_statistician(roster.heads[by], name)
          } else {
            invite_hotelier(roster.heads[by], name, palms)
          }
        }
      }

      expect accounts_of(roster.heads[by]).keys().sorted() == roster.names()
    }

    for name in roster.codes.keys() { roster.try_code(name) }
  })
}

test "a head who invites while they're being removed is left with no code that works" {
  with_server(() => {
    head = log_in("head")
    next = add_head("next")
    id = accounts_of(next)["head"]
    replies = simulate(only: [], () => tasks.map_index(2, at => {
      if at == 0 { invite_statistician(head, "spare") } else { next.delete("/accounts/{id}") }
    }))

    expect replies[1].status() == 204 and accounts_of(next).keys() == ["next"]
    if replies[0].status() == 201 { expect accept("spare", replies[0]).status() == 403 }
  })
}

test "a removed account, or an old password, no longer works" {
  with_server(() => {
    head = log_in("head")
    invited = invite_statistician(head, "sam")
    sam = join("sam", invited)
    expect head.delete("/accounts/{invited.text_at("id")}").status() == 204
    expect sam.get("/hotels").status() == 401

    change = `{"old_password":"head password","new_password":"a newer password"}`
    expect head.post("/password", change).status() == 200
    expect anonymous().post("/login", `{"name":"head","password":"head password"}`).status() == 401
  })
}

test "logging out ends just that session" {
  with_server(() => {
    first = join("sam", invite_statistician(log_in("head"), "sam"))
    second = log_in("sam")
    expect first.post("/logout", "").status() == 204
    expect first.get("/hotels").status() == 401
    expect second.get("/hotels").status() == 200
  })
}

test "removing a hotel's account leaves its returns, and the release that was staged from them" {
  with_server(() => {
    island = three_inns()
    id = stage(island.sam, [january()]).text_at("id")
    expect remove_account(island.head, "hotel0").status() == 204
    expect island.hotels[0].client.get("/returns").status() == 401
    expect island.head.get("/releases/{id}").text_at("release.status") == "staged"

    successor = join("pat", invite_hotelier(island.head, "pat", island.hotels[0].hotel))
    expect successor.get("/returns").json_at("returns")
      == `[{"month":"2026-01","district":"East","class":"Inn","guest_nights":100}]`
    expect approve(island.head, id).status() == 200
    expect public_figures(id) == "[[300,300],[300,300]]"
  })
}
