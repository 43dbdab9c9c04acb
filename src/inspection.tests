import ./layout { Group, Heading }
import ./samples { month }

const spot = Spot { table: 1, row: :district("North"), column: :total }

test describe {
  :cell(spot)                                       => "North / Total in table 2"
  :earlier_blank("Winter", spot)                    => "North / Total in table 2 of “Winter”, which is published"
  :block(Block { month: month(1), district: "North", class: "Inn" }) => "North / Inn in 2026-01, which is sensitive"
  :blanks_in_row(0, :month(month(2)))               => "the sum of the other blanks in row 2026-02 of table 1"
  :blanks_in_column(2, :class("Inn"))               => "the sum of the other blanks in column Inn of table 3"
  :series("East", "Inn", [month(1), month(2), month(4)]) => "East / Inn in 2026-01, 2026-02 and 2026-04, taken together"
  :combination("East", "Inn", [month(1), month(3)]) => "a difference or other combination of East / Inn in 2026-01 and 2026-03"
}

test "a secret of several districts or classes names the months of each" {
  blocks = [(1, "Inn"), (2, "Villa"), (3, "Inn")].map(((number, class)) => {
    Block { month: month(number), district: "East", class }
  })

  expect describe(:scattered(blocks))
    == "a sum or other combination of East / Inn in 2026-01 and 2026-03; East / Villa in 2026-02"
  expect describe(:leftover(blocks[..2].map(block => block)))
    == "the part of a group that's made up of East / Inn in 2026-01; East / Villa in 2026-02"
}

const rest = Heading.districts(Group { name: "Rest", members: ["East", "South"], subtotal: false })

test "a secret of a group, or of its member, names the districts or classes" {
  expect describe(:cell(Spot { ..spot, row: rest })) == "Rest (East + South) / Total in table 2"
  expect describe(:member(Period { from: month(1), through: month(1) }, :district("East"), :total))
    == "East / Total in 2026-01, which is sensitive"
  expect describe(:member(Period { from: month(1), through: month(3) }, rest, :class("Inn")))
    == "Rest (East + South) / Inn in 2026-01 through 2026-03, which is sensitive"
  expect describe(:blanks_under(Spot { ..spot, row: rest }, rest.members()))
    == "the sum of the blanks for East and South under Rest (East + South) / Total in table 2"
}

test "each kind of blank has its own explanation, with the release's thresholds" {
  policy = Policy { min_contributors: 5, max_share_percent: 60 }
  reasons: List<Reason> = [
    :sensitive(:too_few_contributors),
    :sensitive(:dominant_contributor),
    :protects(:cell(spot)),
    :once_protected(:cell(spot)),
  ]

  expect reasons.map(reason => explain(reason, policy).explanation) == [
    "Fewer than 5 hotels had guests.",
    "One hotel has more than 60% of it.",
    "It would give away North / Total in table 2.",
    "Before further cells were hidden, it would have given away North / Total in table 2.",
  ]
}

test "a blank that the search had no time for doesn't say that it would give something away" {
  blocks = [3, 1].map(number => Block { month: month(number), district: "East", class: "Inn" })
  expect explain(:protects(:suspected(blocks)), Policy {}) == BlankView {
    reason: "prevents_subtraction",
    explanation: "It would take too long to rule out that it gives away a figure of one hotel or "
      + "two, with guests from East / Inn in 2026-01 and 2026-03.",
  }
}

test "a blank for what published changes keep back names their publication" {
  blocks: List<Block> = [Block { month: month(1), district: "East", class: "Inn" }]
  expect explain(:protects(:withheld("Winter", blocks)), Policy {}).explanation
    == "It would give away a sum or other combination of East / Inn in 2026-01, which the changes "
      + "in “Winter” keep back."
  expect explain(:protects(:suspected_withheld("Winter", blocks)), Policy {}).explanation
    == "It would take too long to rule out that it gives away a sum that the changes in “Winter” "
      + "keep back, with guests from East / Inn in 2026-01."
}
