// The bodies of the requests that scenes send.
import json
import random { Rng }
import unicode
import ../islands
import ../layout { Layout }

pub fn hotel_form(name: Str, district: Str, class: Str) -> Text {
  json.object().put("name", name).put("district", district).put("class", class).finish()
}

pub fn table_form(rows: Str, columns: Str, from: Str, through: Str) -> Text {
  json.object()
    .put("title", "By {rows} and {columns}")
    .put("rows", rows)
    .put("columns", columns)
    .put("from", from)
    .put("through", through)
    .finish()
}

pub fn january(rows: Str = "district", columns: Str = "class") -> Text {
  table_form(rows, columns, "2026-01", "2026-01")
}

pub fn january_before() -> Text { table_form("district", "class", "2025-01", "2025-01") }

pub fn february() -> Text { table_form("district", "class", "2026-02", "2026-02") }

pub fn two_months(rows: Str, columns: Str) -> Text {
  table_form(rows, columns, "2026-01", "2026-02")
}

pub fn monthly(rows: Str, month: Str) -> Text { table_form(rows, "month", month, month) }

pub fn group_form(name: Str, members: [Text], subtotal: Bool = false) -> Text {
  form = json.object().put("name", name).put("members", members)
  if subtotal { form.put("subtotal", true).finish() } else { form.finish() }
}

pub fn with_groups(table: Str, key: Str, groups: [Text]) -> Text {
  "{table.trim_suffix("}")},\"{key}\":[{groups.join(",")}]}"
}

pub fn january_in(groups: [Text]) -> Text { with_groups(january(), "row_groups", groups) }

pub fn with_change(table: Str, value: Str = "true") -> Text {
  "{table.trim_suffix("}")},\"year_on_year\":{value}}"
}

pub fn form_for(asked: Layout) -> Text {
  var form =
    table_form(asked.rows.name, asked.columns.name, "{asked.period.from}", "{asked.period.through}")
  for (key, groups) in [("row_groups", asked.row_groups), ("column_groups", asked.column_groups)] {
    if groups.is_empty() { continue }
    form = with_groups(form, key, groups.map(group => {
      group_form(group.name, group.members.map(name => Text(name)), group.subtotal)
    }))
  }

  if asked.year_on_year { with_change(form) } else { form }
}

const spaces: List<Text> = [" ", "\u{a0}", "\u{2003}", "\u{202f}", "\u{3000}"]
const invisibles: List<Text> = ["\u{ad}", "\u{34f}", "\u{200b}", "\u{3164}", "\u{fe0f}", "\u{feff}"]

// Any white space, with an invisible character on either side.
pub fn stray_gap(edit rng: Rng) -> Text {
  inside = List.filled_by(rng.below(3), _ => islands.pick(edit rng, spaces + invisibles))
  islands.pick(edit rng, invisibles) + inside.join("") + islands.pick(edit rng, invisibles)
}

// The same name to a reader, with other case, other spaces and invisible characters.
pub fn mistyped(edit rng: Rng, name: Str) -> Text {
  var typed = if rng.below(3) == 0 { stray_gap(edit rng) } else { "" }
  for char in unicode.nfd(if rng.below(2) == 0 { unicode.upper(name) } else { name }).chars {
    if char == ' ' {
      for _ in 0..=rng.below(3) { typed += islands.pick(edit rng, spaces) }
    } else {
      typed.push_char(char)
    }

    if rng.below(4) == 0 { typed += islands.pick(edit rng, invisibles) }
  }

  typed + if rng.below(3) == 0 { stray_gap(edit rng) } else { "" }
}
