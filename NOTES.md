# Notes

There are no open questions. README.md explains the terms, and says how each rule is checked.

## Rules that must always hold

1. A figure with too few hotels in it, or one dominant hotel, is never published. Nor is anything under
   thresholds looser than those in force when it's approved.
2. No published row or column lets a single hidden cell be found by subtraction.
3. A cell hidden in one table is hidden wherever it appears in the release.
4. Every visible figure is the exact sum of its returns, and a group's has just the members that the public
   is told of. Every change comes from the exact sums of the two years, and is rounded only once.
5. Nothing is public until the unit's head approves it, and what they approved never changes.
6. Only a hotel can file its returns, and only it and the unit's staff can read them.
7. No adding and subtracting of published figures, from one release or several, gives a secret, even if
   places with no guests are counted as 0. The secrets are:
   - A sensitive cell, including each one that a table would have if all its groups were subtotals.
   - A district and class's sum for a published table's period, if one hotel dominates it.
   - A sum of too few of a district and class's hotels, over any months, and across any other districts
     and classes that they've been in. A hotel has been in one if any stored return has guests of it
     there, whether or not that month is published or in any table.
   - A sum, a difference or any other combination that holds the guests of only one or two hotels,
     whatever their districts, classes and months. The number is two, whatever `MIN_CONTRIBUTORS` is.
   - Whatever the withheld figures of the year before protect, in a row, a column or a subtotal.

   The one exception, to this rule and to each protection below, is a secret that earlier publications
   already give. It refuses nothing and excuses no other secret, unless a new table has it as a sensitive
   cell. Staging then fails with `already_known`, and the message names the cell's row and column.
8. A figure and its change give the year before's figure, so that counts as published, exactly, under all
   of these rules, in its own release and in later ones. A blank has no change.
9. Asking for the changes alters none of a release's figures or blanks.
10. A staged release can be approved, so long as nothing that it rests on has changed. One that's too large
    fails when it's staged.

## Other rules

### Blanks

- Each hotel is its own contributor, even in a chain. Over several months it counts once, and its share is
  that of all its months together.
- A cell whose returns are all 0 is hidden. So is one that would give a sum of places that had no guests,
  which would show that each is 0.
- A total is hidden like any other cell.
- A blank stays hidden in later publications, even if the thresholds are loosened, or if later blanks
  leave it protecting nothing by itself.
- Where some months of a district and class have too few hotels between them, their difference, or any
  other combination of them, is protected as their sum is.
- A release may try 1,000,000 pairs of hotels, on its largest figures first. After that, each cell that
  needs a try is hidden, and its explanation names the districts, classes and months of which any leak
  would have one. The searches for too few hotels and for withheld sums hide a cell too if they're cut short.
- A further blank's explanation leaves out any zeros that come with its secret. A release keeps the
  explanations that it was staged with.

### Groups

- The blanks of a row or a column that has subtotals are added up without those under a visible subtotal,
  since a reader can subtract that.
- For what's left of a group, either table may be the earlier. A cell is within the group's if all its
  guests are, whatever its headings. Where a row's figure and a column's overlap there, what's left after
  taking just the rows first, or just the columns first, is protected too.
- A member is judged under the thresholds in force, so it's no longer protected once they're loosened
  enough to make it fit. With `subtotal` it was a blank, and so it stays hidden.
- A group is refused with `bad_group` if it has fewer than two members, or its side is by month. So it
  is if a member is repeated on that side, or no hotel or return of any month has it, or if its name is
  Total, another group's on that side, or one that could be a member there.
- A group or a member with no returns in the period has no heading. A release keeps its groups whatever
  happens to the register.

### Changes on the year before

- The earlier figures are judged as the same tables for the year before would be, in a release that
  followed this one. Further blanks fall first on those that would give no change anyway.
- An earlier figure that's sensitive has no change, even one of -100, and even if it's already public.
  The staff see the same changes as the public, and no reason for a null.
- A withheld figure isn't a blank, so a later table may show it if that gives no secret away. Its secrets are:
  - Each sensitive figure, and the sum of a line's sensitive ones, alone or with any of its other withheld
    figures, if that's unfit to publish, or is to a hotel that's alone in some of them. Any other
    combination of those figures counts too, if it has the sensitive ones.
  - What would be left of a group, if a table of the year before gave any one of its withheld figures, or
    all of them.
- Those secrets are judged under the thresholds of the release that withheld them, so loosening the
  thresholds frees none of them. A sensitive figure is also judged under those in force.
- The months that a table is compared with count as its release's own for being outdated, for who
  hasn't filed, and for being closed on approval, even if they were never published or every change
  is null.

### Releases

- Every month of a table has to have at least one return. If a month that's compared with has none, the
  refusal names the earliest such month among all the release's tables.
- A release has up to 20 tables, 36 months and 20,000 cells, counted as if every group were a subtotal.
  The year before adds to neither count. Its request may be 4 MB.
- A waiting release is `outdated` while either of the server's thresholds is stricter than its own.
- It's outdated for good once another release that shares a month with it is published. That includes
  sharing through other published tables.
- If a release's blanks or changes would now differ, its approval fails with `outdated`, though it's listed
  as `staged`. That happens if an earlier build staged it, or if a return of any month has changed where
  its hotels have been, under rule 7.
- Publications that an earlier build approved in the same millisecond are listed latest staging first,
  since nothing stored says which came first.

### Returns, names and accounts

- A return is for one month that has ended (in UTC), from 2000 on, and has 0 to 10,000,000 guest nights.
  One that's filed again after it was withdrawn takes the hotel's present district and class.
- No hotel is ever removed from the register.
- Names of hotels, districts, classes and groups are compared without regard to case. Any run of white
  space counts as one space, and Unicode's default ignorable characters count as nothing. A name that's
  nothing else is refused as an empty one is, and so is one with a tab or a mark of direction.
- Two hotels can't share a name, a district or a class keeps the spelling that another hotel or any
  return has for it, and neither can be called Total.
- Where an earlier build stored a name in two spellings, an amendment may keep a hotel's or move it to the
  other. A group with such a member holds both spellings, and lists both.
- An invitation's code works once, within a week, for whoever holds it. So the head is trusted not to
  use one themselves. Someone who forgets their password is removed and invited again.
- A head can remove any account but their own, including a former head's.
