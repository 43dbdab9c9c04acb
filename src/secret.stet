// What a blank may be there to protect, in the terms that the planner and its searches share.
import time { YearMonth }
import ./census { Sum }
import ./layout { Heading, Period }
import ./survey { Block, Name }

// Where a cell is. `table` counts from 0.
pub data Spot { table: Size, row: Heading, column: Heading }

pub fn Spot.label(self) -> Text { "{@row.full_label()} / {@column.full_label()}" }

// Something that a reader mustn't be able to work out.
pub type Secret =
  | cell(Spot)
  | earlier_blank(publication: Name, spot: Spot)
  | block(Block)  // which no table shows, but which may be the difference between two that do
  | blanks_in_row(table: Size, row: Heading)  // added together
  | blanks_in_column(table: Size, column: Heading)
  | series(district: Name, class: Name, months: List<YearMonth>)  // over these months together
  | combination(district: Name, class: Name, months: List<YearMonth>)  // such as their difference
  | scattered(List<Block>)  // any combination of them, from several districts or classes
  | suspected(List<Block>)  // any combination of two hotels that has one of them, if there is one
  | member(period: Period, row: Heading, column: Heading)  // a member's cell, or an implied one
  | blanks_under(total: Spot, parts: List<Heading>)  // added together, where there are subtotals
  | leftover(List<Block>)  // their sum, which is a group's cell less what another table shows of it
  | withheld(publication: Name, blocks: List<Block>)  // any combination that its changes protect
  | suspected_withheld(publication: Name, blocks: List<Block>)  // with others, if there is one
  | suspected_few(List<Block>)  // the same as `suspected`, of too few hotels

// Why a figure that's fit to publish is hidden. `blocks` are those of its secret. It's `stale` if
// it would have given that away by way of a figure that a later round hid too.
pub data Cover { secret: Secret, blocks: Sum, is_stale: Bool = false }

// What a search finds, if a figure isn't safe to show.
pub type Finding =
  | leak(Sum)      // The reader would have a combination of these blocks.
  | suspects(Sum)  // The tries have run out. If there's a leak, it has one of these.
