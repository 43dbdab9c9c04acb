// A release's tables as the staff inspect them, with every figure and the reason for each blank.
import json { Json }
import time { YearMonth }
import ./compile { Cell, Reason, Table }
import ./layout { Group, Period }
import ./percent { Changes }
import ./secret { Secret, Spot }
import ./sensitivity { Policy }
import ./survey { Block }

pub data TableView is Json {
  title: Text,
  from: YearMonth,
  through: YearMonth,
  rows: List<Text>,
  columns: List<Text>,
  row_groups: List<Group>?,
  column_groups: List<Group>?,
  cells: List<List<CellView>>,
  change_percent: Changes?,
}

data CellView { guest_nights: Int, contributors: Int, blank: BlankView? }
data BlankView { reason: Text, explanation: Text }

pub fn view_of(table: Table, policy: Policy) -> TableView {
  frame = table.frame
  TableView {
    title: frame.title,
    from: frame.period.from,
    through: frame.period.through,
    rows: frame.rows.map(row => row.label()),
    columns: frame.columns.map(column => column.label()),
    row_groups: layout.groups_among(frame.rows),
    column_groups: layout.groups_among(frame.columns),
    cells: table.cells.map(row => row.map(cell => cell_view(cell, policy))),
    change_percent: table.comparison?.changes,
  }
}

fn cell_view(cell: Cell, policy: Policy) -> CellView {
  CellView {
    guest_nights: cell.nights,
    contributors: cell.contributors,
    blank: cell.blank.map(reason => explain(reason, policy)),
  }
}

fn explain(reason: Reason, policy: Policy) -> BlankView {
  match reason {
    :sensitive(risk) => BlankView {
      reason: risk.name,
      explanation: match risk {
        :too_few_contributors => "Fewer than {policy.min_contributors} hotels had guests."
        :dominant_contributor => "One hotel has more than {policy.max_share_percent}% of it."
      },
    }
    :protects(secret)
      if secret is :suspected(_) | :suspected_few(_) | :suspected_withheld(_, _) => BlankView {
        reason: "prevents_subtraction",
        explanation: "It would take too long to rule out that it gives away {describe(secret)}.",
      }
    :protects(secret) => BlankView {
      reason: "prevents_subtraction",
      explanation: "It would give away {describe(secret)}.",
    }
    :once_protected(secret) => BlankView {
      reason: "prevents_subtraction",
      explanation: "Before further cells were hidden, it would have given away {describe(secret)}.",
    }
  }
}

fn describe(secret: Secret) -> Text {
  match secret {
    :cell(spot) => locate(spot)
    :earlier_blank(publication, spot) => "{locate(spot)} of “{publication}”, which is published"
    :block(block) => "{block.district} / {block.class} in {block.month}, which is sensitive"
    :blanks_in_row(table, row) =>
      "the sum of the other blanks in row {row.full_label()} of table {table + 1}"
    :blanks_in_column(table, column) => {
      "the sum of the other blanks in column {column.full_label()} of table {table + 1}"
    }
    :series(district, class, months) => "{district} / {class} in {listed(months)}, taken together"
    :combination(district, class, months) => {
      "a difference or other combination of {district} / {class} in {listed(months)}"
    }
    :scattered(blocks) => "a sum or other combination of {places_of(blocks)}"
    :suspected(blocks) => "a figure of one hotel or two, with guests from {places_of(blocks)}"
    :suspected_few(blocks) => "a figure of too few hotels, with guests from {places_of(blocks)}"
    :member(period, row, column) => {
      when = if [row, column].any(heading => heading is :month(_)) {
        ""
      } else {
        " in {span(period)}"
      }

      "{row.full_label()} / {column.full_label()}{when}, which is sensitive"
    }
    :blanks_under(total, parts) => {
      "the sum of the blanks for {joined(parts.map(part => part.full_label()))} under {locate(total)}"
    }
    :leftover(blocks) => "the part of a group that's made up of {places_of(blocks)}"
    :withheld(publication, blocks) => {
      "a sum or other combination of {places_of(blocks)}, which the changes in “{publication}” keep back"
    }
    :suspected_withheld(publication, blocks) => {
      "a sum that the changes in “{publication}” keep back, with guests from {places_of(blocks)}"
    }
  }
}

fn places_of(blocks: [Block]) -> Text {
  blocks
    .group_by(block => "{block.district} / {block.class}")
    .map((place, there) => "{place} in {listed(there.map(block => block.month).sorted())}")
    .join("; ")
}

fn listed(months: [YearMonth]) -> Text { joined(months.map(month => "{month}")) }

fn joined(labels: [Text]) -> Text {
  if labels.size == 1 { return labels[0] }
  labels[..labels.size - 1].join(", ") + " and " + labels[labels.size - 1]
}

fn span(period: Period) -> Text {
  if period.from == period.through {
    "{period.from}"
  } else {
    "{period.from} through {period.through}"
  }
}

fn locate(spot: Spot) -> Text { "{spot.label()} in table {spot.table + 1}" }
