// Lists the sensitive cells that are unseen, for the audit to check that none can be found. A cell
// is unseen if it's a group's member's or an implied table's, since no blank need stand for those.
import ./deduction { Area }
import ./layout { Frame, Heading, Period }
import ./promises
import ./publication { PublicTable }
import ./sensitivity { Policy }
import ./survey { Return }

pub spec fn is_unseen_secret(
  area: Area,
  public: [PublicTable],
  filed: [Return],
  policy: Policy,
) -> Bool {
  is_unfit(area, filed, policy) and any table in public { is_unseen_cell(area, table.frame) }
}

// The table would have it in a member's row or column if all its groups were subtotals. Any cell of
// an implied table counts.
spec fn is_unseen_cell(area: Area, frame: Frame) -> Bool {
  (in_rows, in_columns) = (is_member(area.row, frame.rows), is_member(area.column, frame.columns))
  area.period == frame.period
    and (in_rows or in_columns or frame.is_implied)
    and (in_rows or frame.rows.has(area.row))
    and (in_columns or frame.columns.has(area.column))
}

spec fn is_member(member: Heading, headings: [Heading]) -> Bool {
  any heading in headings {
    match (heading, member) {
      (:districts(group), :district(name)) | (:classes(group), :class(name)) =>
        group.members.has(name)
      else => false
    }
  }
}

spec fn is_unfit(area: Area, filed: [Return], policy: Policy) -> Bool {
  summed = filed
    .filter(each => {
      area.period.from <= each.block.month <= area.period.through
        and promises.is_under(area.row, each.block)
    })
    .filter(each => promises.is_under(area.column, each.block))
  not sensitivity.is_fit_to_publish(summed, policy)
}

pub fn unseen_secrets(public: [PublicTable], filed: [Return], policy: Policy) -> List<Area> {
  claim every area: Area {
    if is_unseen_secret(area, public, filed, policy) { result.has(area) }
  }

  var found = List<Area>()
  for table in public { found += secrets_in(table.frame, filed, policy) }

  found
}

fn secrets_in(frame: Frame, filed: [Return], policy: Policy) -> List<Area> {
  claim every area: Area {
    if is_unseen_cell(area, frame) and is_unfit(area, filed, policy) { result.has(area) }
  }

  (rows, columns) = (members_in(frame.rows), members_in(frame.columns))
  unseen_columns = if frame.is_implied { frame.columns + columns } else { columns }
  unfit_among(frame.period, rows, frame.columns + columns, filed, policy)
    + unfit_among(frame.period, frame.rows, unseen_columns, filed, policy)
}

fn members_in(headings: [Heading]) -> List<Heading> {
  claim every member: Heading {
    if is_member(member, headings) { result.has(member) }
  }

  headings.flat_map(heading => heading.members())
}

fn unfit_among(
  period: Period,
  rows: [Heading],
  columns: [Heading],
  filed: [Return],
  policy: Policy,
) -> List<Area> {
  claim every area: Area {
    if area.period == period
        and rows.has(area.row)
        and columns.has(area.column)
        and is_unfit(area, filed, policy) {
      result.has(area)
    }
  }

  if columns.is_empty() { return [] }
  var found = List<Area>()
  for row in rows {
    in_row = filed.filter(each => period.has(each.block.month) and row.covers(each.block))
    for column in columns {
      summed = in_row.filter(each => column.covers(each.block))
      if sensitivity.risk_of(summed, policy) is not none {
        found.push(Area { period, row, column })
      }
    }
  }

  found
}
