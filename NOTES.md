# Notes

## Open questions

- Should loosening the thresholds free what a line's withheld figures protect (rule 17)? For now it
  doesn't, since it frees no blank. The other choice is to judge that under the thresholds in force, as
  a group's member is.

## Rules that must always hold

1. A figure with too few hotels in it, or one dominant hotel, is never published.
2. No published row or column lets a single hidden cell be found by subtraction.
3. A cell hidden in one table is hidden wherever it appears in the release.
4. Every visible figure is the exact sum of its returns.
5. Nothing is public until the unit's head approves it, and what they approved never changes.
6. Only a hotel can file its returns, and only it and the unit's staff can read them.
7. No adding and subtracting of published figures, from one release or several, gives a district and
   class's sum with too few hotels in it, whichever months it covers. Nor does it give those hotels'
   sum across the other districts and classes that they've been in. A hotel has been in one if any
   stored return has guests of it there, whether or not that month is published or in any table.
8. Nor does it give a district and class's sum for a published table's period, if one hotel
   dominates it.
9. Nor does it give any of those sums, or a sensitive cell, together with places that had no guests,
   since that's the same number.
10. Nor does it give a sum, a difference or any other combination that holds the guests of only one
    or two hotels, whatever their districts, classes and months, and counting places with no guests
    as 0. So no hotel can find another's figure by using its own. The number is two, whatever
    `MIN_CONTRIBUTORS` is.
11. Nothing is published under thresholds looser than those in force when it's approved.
12. No adding and subtracting of published figures gives a sensitive figure of a group's member, unless
    earlier publications already gave it. That's each sensitive cell that a table would have if all its
    groups were subtotals, in its own release and in later ones.
13. A group's figure is the exact sum of the returns of just those members that the public is told of.
14. Every change that's shown comes from the exact sums of the two years' returns, and is rounded only
    once.
15. Asking for the change alters none of a release's figures or blanks.
16. A figure and its change give the year before's figure, so that counts as published, exactly, under
    all of these rules, in its own release and in later ones. A blank has no change.
17. Whatever the withheld figures of the year before protect, in a row, a column or a subtotal, no later
    figure or change gives it, unless earlier publications already did.
18. A staged release can be approved, so long as nothing that it rests on has changed. One that's too
    large fails when it's staged.

## Other rules

- Each hotel is its own contributor, even in a chain. A return holds one month's guest nights only.
- A published month takes no corrections or late returns, since the old total and the new one would
  differ by one hotel's figure.
- A hotel that had no guests isn't a contributor. A cell whose returns are all 0 is hidden, and a
  cell with no returns shows 0, even if its hotels just haven't filed.
- A cell is hidden if it would give a sum of places that had no guests, which would show that each is 0.
- Over several months, a hotel counts once, and its share is that of all its months together.
- A total is hidden like any other cell. Further blanks fall on the smaller figures first.
- A hotel that's alone in a blank can't find a sensitive figure by subtracting its own from that
  row's or column's blanks.
- A subtotal and its members are protected as a row and its total are. So are the blanks of the whole
  row or column, apart from those under a visible subtotal, since a reader can subtract that.
- What's left of a group's visible cell, after subtracting all that one other table of the same period
  shows within it, is protected if it's unfit to publish. Either table may be the earlier. A cell is
  within it if all its guests are, whatever its headings. Where a row's figure and a column's overlap
  there, what's left after taking just the rows first, or just the columns first, is protected too.
- A group's member is judged under the thresholds in force, so it's no longer protected once they're
  loosened enough to make it fit. With `subtotal` it was a blank, and so it stays hidden.
- A change is null if its cell is blank, or if the earlier figure is 0, is unfit to publish under the
  release's thresholds, or would give a secret away. That holds for a change of -100 too. The staff see
  the same changes as the public, and no reason for a null.
- The earlier figures are judged as the same tables for the year before would be, in a release that
  followed this one. Further blanks fall first on those that would give no change anyway. One that's
  sensitive and already known has no change, and refuses nothing.
- An earlier figure that gave no change isn't a blank, so a later table may show it. A sensitive one stays
  protected. So does the sum of a line's sensitive ones, alone or with any of its other withheld figures,
  if that's unfit to publish, or is to a hotel that's alone in some of them. Any other combination of
  those figures counts too, if it has the sensitive ones.
- So is what would be left of a group, if a table of the year before gave any one of its withheld
  figures, or all of them.
- Those figures and sums are judged under the thresholds of the release that withheld them. A sensitive
  figure is also judged under those in force. A sum that's already out refuses nothing, and the others
  are still protected.
- The months that a table is compared with count as its release's own for being outdated, for who
  hasn't filed, and for being closed on approval, even if they were never published or every change
  is null.
- A blank of an earlier publication stays hidden in later ones. If a sensitive cell can already be
  worked out from earlier ones, as after the settings are tightened, staging fails with `already_known`,
  and the message names the cell's row and column.
- If earlier publications already give away a district and class's sum, or a member's figure, that alone
  refuses nothing, and its other sums are still protected. It's `already_known` only if a new table has
  it as a cell.
- Where some months of a district and class have too few hotels between them, a cell is also hidden
  if it would give their difference, or any other combination of them. So is a cell for which ruling
  that out would take too long, which needs many hotels that take turns to open. Its explanation then
  says so, as it does if the same happens with the sums of withheld figures.
- If earlier publications already give a combination of one or two hotels, that alone refuses nothing
  either, and their other combinations are still protected.
- A release may try 1,000,000 pairs of hotels for rule 10, on its largest figures first. After that,
  each cell that needs a try is hidden. Its explanation says that ruling a leak out would take too
  long, and names the districts, classes and months of which any leak would have one.
- A blank stays hidden even if later blanks leave it protecting nothing by itself.
- A further blank's explanation names what a reader would have if that one cell were shown, and leaves
  out any zeros that come with it. If that's no longer so of any secret, because of cells that were
  hidden after it, the explanation says what it would have given away before. A release keeps the
  explanations that it was staged with.
- A release keeps the thresholds that it was staged under. While either of the server's is stricter,
  a waiting release is `outdated`. Loosening outdates nothing, and decided releases don't change.
- A release is outdated, and has to be staged again, once a return in its months changes, or another
  release that shares a month with it is published. That includes sharing through other published tables.
- A release is compiled again when the head approves it. If its blanks or changes would now differ, the
  approval fails with `outdated`, though the release is listed as `staged`. That happens if an earlier
  build staged it, or if a return of any month has changed where its hotels have been, under rule 7.
- Publications that an earlier build approved in the same millisecond are listed latest staging first,
  since nothing stored says which came first.
- The head can't stage a release, and a statistician can't approve one. A decision is final.
- A return is for a month that has ended (in UTC), from 2000 on, and has 0 to 10,000,000 guest nights.
  A correction keeps its district and class. A month with no return, including one that was
  withdrawn, takes the hotel's present ones.
- Every month of a table has to have at least one return, and so has each that it's compared with. The
  refusal names the earliest of the latter, among all the release's tables.
- A release has up to 20 tables, 36 months and 20,000 cells, counted as if every group were a subtotal.
  The year before adds to neither count. Its request may be 4 MB. The register holds 1,000 hotels, and
  none is ever removed.
- A group is refused with `bad_group` if it has fewer than two members, or its side is by month. So it
  is if a member is repeated on that side, or no hotel or return of any month has it, or if its name is
  Total, another group's on that side, or one that could be a member there.
- A group or a member with no returns in the period has no heading. A group that has one lists all its
  members, and a release keeps its groups whatever happens to the register.
- Names of hotels, districts, classes and groups are compared without regard to case. Any run of white
  space counts as one space, and Unicode's default ignorable characters count as nothing. A name that's
  nothing else is refused as an empty one is, and so is one with a tab or a mark of direction.
- Two hotels can't share a name, a district or a class keeps the spelling that another hotel or any
  return has for it, and neither can be called Total.
- Names and returns that an earlier build stored stay as they are, even in two spellings. An amendment
  may leave a hotel's name, district or class unchanged, or move it to the other spelling. A group
  with such a member holds both spellings, and lists both.
- An invitation's code works once, within a week, for whoever holds it. So the head is trusted not to
  use one themselves. Someone who forgets their password is removed and invited again.
- A head can remove any account but their own, including a former head's. Removing a head also removes
  every account that hasn't joined yet, whoever invited it. Removing anyone else leaves those alone.
