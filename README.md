# Safe Hotel Statistics Tables

An HTTP service that compiles hotels' returns into tables that are safe to publish.

Hotels file their guest nights for each month. A statistician stages a release of tables by district,
class or month, with totals, and may combine districts or classes in groups. The service hides each
cell that has too few hotels or one dominant hotel, and then the further cells that would give those
away, or would give away such a sum of one district and class over several months, or any figure of
just one or two hotels. The unit's head inspects the reason for each blank, and approves the public
version.

## Running it

    stet build
    HEAD_NAME=head HEAD_PASSWORD='a long password' tmp/main

| Setting | Default | |
|-|-|-|
| `HEAD_NAME`, `HEAD_PASSWORD` | | Adds the head's account, the first time that the name is used |
| `MIN_CONTRIBUTORS` | 3 | A cell is hidden if fewer hotels than this had guests. At least 3 |
| `MAX_SHARE_PERCENT` | 70 | A cell is hidden if one hotel has more of it than this |
| `HOST`, `PORT`, `DATA` | 127.0.0.1, 8080, data | Where it listens, and the folder for its data |

This takes seven hotels from their returns to a published table:

```sh
call() { curl -s -X "$1" "127.0.0.1:8080$2" ${3:+-H "Authorization: Bearer $3"} ${4:+--json "$4"}; }
field() { python3 -c "import json, sys; print(json.load(sys.stdin)['$1'])"; }
log_in() { call POST /login "" '{"name": "'$1'", "password": "a long password"}' | field token; }
invite() {
  code=$(call POST /accounts $head '{"name": "'$1'", '"$2"'}' | field code)
  call POST /join "" '{"code": "'$code'", "password": "a long password"}'
  log_in $1
}

head=$(log_in head)
for entry in North:777 East:500 East:600 East:700 South:300 South:310 South:320; do
  district=${entry%:*} nights=${entry#*:}
  form='{"name": "Hotel '$nights'", "district": "'$district'", "class": "Resort"}'
  hotel=$(call POST /hotels $head "$form" | field id)
  token=$(invite hotel$nights '"role": "hotel", "hotel": "'$hotel'"')
  call PUT /returns/2026-01 $token '{"guest_nights": '$nights'}'
done

sam=$(invite sam '"role": "statistician"')
release=$(call POST /releases $sam '{"title": "January", "tables": [{"title": "Guest nights",
  "rows": "district", "columns": "class", "from": "2026-01", "through": "2026-01"}]}' | field id)
call GET /releases/$release $head
call POST /releases/$release/approve $head
call GET /publications/$release/tables/1/csv
```

North has one hotel, and South is hidden so that North can't be found from the total:

| Guest nights | Resort | Total |
|-|-|-|
| East | 1800 | 1800 |
| North | x | x |
| South | x | x |
| Total | 3507 | 3507 |

### Groups

A table that's mostly blank can combine its districts or classes, with `row_groups` and
`column_groups`:

```sh
release=$(call POST /releases $sam '{"title": "January", "tables": [{"title": "Guest nights",
  "rows": "district", "columns": "class", "from": "2026-01", "through": "2026-01",
  "row_groups": [{"name": "Rest", "members": ["North", "South"]}]}]}' | field id)
call POST /releases/$release/approve $head
call GET /publications/$release/tables/1/csv
```

| Guest nights | Resort | Total |
|-|-|-|
| East | 1800 | 1800 |
| Rest (North + South) | 1707 | 1707 |
| Total | 3507 | 3507 |

A group replaces its members, and is sorted by its own name. With `"subtotal": true`, the members keep
their headings, just before the group's. In the inspection, the preview and the publication, `rows` and
`columns` have a group's name, and the same two keys list the groups that have headings, each with all
its members. A side without any has no such key.

A group's cell is judged on its own returns. Further cells are hidden to protect a member's sensitive
figures, the blanks under a subtotal, and what's left of a group after subtracting what another table
of the same period shows of it. So tables that are grouped alike tend to have the fewest blanks.

### The change on the year before

A table with `"year_on_year": true` also has `change_percent`, shaped like `guest_nights`. Here each
hotel had 50 fewer guest nights a year earlier:

```sh
for nights in 777 500 600 700 300 310 320; do
  call PUT /returns/2025-01 $(log_in hotel$nights) '{"guest_nights": '$((nights - 50))'}'
done

release=$(call POST /releases $sam '{"title": "January", "tables": [{"title": "Guest nights",
  "rows": "district", "columns": "class", "from": "2026-01", "through": "2026-01",
  "year_on_year": true}]}' | field id)
call POST /releases/$release/approve $head
call GET /publications/$release/tables/1/changes/csv
```

| Guest nights | Resort | Total |
|-|-|-|
| East | 9.1 | 9.1 |
| North | x | x |
| South | x | x |
| Total | 11.1 | 11.1 |

A change is 100 × (now − before) / before, to one decimal place, with halves away from zero. It's
against the returns that were filed under the same row and column, in the same months a year earlier.
If one of those months has no returns, staging fails with `no_returns`.

A figure and its change give the earlier figure, so **approving the changes publishes the year before
too**, and closes its months to corrections. A change is null if its cell is blank, or if the earlier
figure is 0 or has to be hidden. Later releases keep whatever it was hidden to protect.

## Routes

Bodies are JSON. "Staff" are the statisticians and the head. `GET /releases` has the latest staging
first, and `GET /publications` the latest approval. Both come 50 at a time: pass a reply's `next` as
`?cursor=`.

| Route | Who | |
|-|-|-|
| `POST /login` | anyone | `{name, password}` gives a bearer `token` |
| `POST /logout`, `POST /password` | any account | The second takes `{old_password, new_password}` |
| `POST /accounts` | head | `{name, role, hotel}` gives an invitation's `code`. The role is `statistician`, or `hotel` with a hotel's id |
| `POST /join` | anyone | `{code, password}` accepts an invitation |
| `GET /accounts`, `DELETE /accounts/:id` | head | Removing a head also removes the accounts that haven't joined |
| `GET /hotels`, `POST /hotels`, `PUT /hotels/:id` | staff | `{name, district, class}` |
| `PUT /returns/:month` | hotel | `{guest_nights}` files or corrects a month, such as 2026-01 |
| `GET /returns`, `DELETE /returns/:month` | hotel | Its own returns |
| `GET /hotels/:id/returns` | staff | |
| `POST /releases` | statistician | `{title, tables: [{title, rows, columns, from, through}]}`. Rows and columns are two of `district`, `class` and `month`. A table may add `row_groups` and `column_groups`, each a list of `{name, members, subtotal}`, and `year_on_year` |
| `GET /releases` | staff | Each is `staged`, `outdated`, `rejected` or `published` |
| `GET /releases/:id` | staff | Every figure, the reason for each blank, and who hasn't filed |
| `GET /releases/:id/preview` | staff | What the public would get |
| `POST /releases/:id/approve`, `…/reject` | head | A rejection takes `{note}` |
| `GET /publications`, `GET /publications/:id` | anyone | A blank is `null`. The last row and column are the totals |
| `GET /publications/:id/tables/:number/csv` | anyone | A blank is `x`. Tables count from 1 |
| `GET /publications/:id/tables/:number/changes/csv` | anyone | A null is `x`. It's 404 for a table that didn't ask |

## How sure it is

A figure is *fit to publish* if enough hotels had guests and none dominates it, or if it has no returns
and so shows 0. Any other is *sensitive*. A *further blank* is a fit figure that's hidden to protect
another, and the *planner* chooses those.

**Proved** of the tables that staging compiles, for whatever is stored (src/promises.stet has the wording):

- Every figure is the exact sum of the stored returns under its row, its column and its period. For a
  group, those are the returns of just the members that its heading has.
- A table has one heading for each district, class, month or group that has returns in its period,
  unless a group replaces it, and then the total. That they're in order is only tested.
- Every sensitive cell is hidden, and marked as having too few hotels or a dominant one. No other cell
  is marked that way.
- Cells that hold the same returns are hidden together, in all of a release's tables.
- Staging fetches every published table that shares a month with the release, or with another such
  table, and all the returns of their months. It records each month's revision, a count that shows
  whether the month has changed since. A table with changes counts for its year before too.
- It's also given every district and class in which each hotel has had guests, in any stored month.
  What it does with those is only tested.
- Every change that's shown comes from the exact sums of the two years' returns, and is rounded once.
  Its cell is visible, and the earlier sum is fit to publish. That a change is given wherever it can be,
  and just for the tables that ask, is only tested.
- Asking for the changes alters no heading, figure or blank. That's proved of the last step, which adds
  them. That the steps before it take no notice of the request is only tested.

The route around this is only tested: reading the tables and groups from the request, using the server's
thresholds, and saving the result. Nor is it proved that staging succeeds, and a very large release can
run out of memory.

**Proved** of every route that changes the data, and also checked at each change (src/state.stet):

- Only a hotel changes its returns, and not once their month is published.
- A correction keeps its return's district and class. That a new return takes the hotel's present
  ones is only tested.
- Only a statistician stages a release, and nobody edits one.
- Only the head publishes, and only the public version of a release whose recorded revisions are still
  current. Each change to a return revises its month. Each publication revises and closes its tables'
  months, and the earlier months that it records for its changes.
- Nothing is published from a release whose thresholds are looser than the server's. That it's listed
  as `outdated` meanwhile is only tested.
- A publication or a decision never changes.

**Proved** of who sees what:

- The public version has each visible figure and each change as it was, and no figure for a blank.
- Its JSON reads back as that version, with each group's members, and its CSV's rows have its labels
  and figures or changes, with an x for each blank or null. How a CSV spells a change, or a group's
  members, is only tested, and so are writing the file and sending either reply. Writing it puts a `'`
  before a label that a spreadsheet might misread, so a month's row begins `'2026-01`.
- What the four public routes read doesn't depend on anything stored but the publications and the
  head's decisions, even when they refuse (src/public_privacy.stet).
- A hotel's account can't open another hotel's stored return, or a stored release. That its replies
  tell it nothing else about them is only tested.

**Checked on every call.** The planner that chooses the further blanks isn't proved, so a release is
only staged if its finished tables pass these checks (src/audit.stet). Otherwise the reply is a 500.
They're run again before it's published, which is only tested.

- No row or column has exactly one blank. This check is proved.
- No blank can be found by any number of additions and subtractions and a division, across the
  release's tables and the published ones that were fetched. This check is proved, for any divisor
  below 2^31 - 1 (src/deduction.stet).
- Nor can an earlier blank, or a district and class's sum that's unfit to publish, over one month or
  the period of any of those tables, nor a sensitive cell that one of them would have for a member if
  all its groups were subtotals, even by a reader who knows which places had no guests. This check is
  proved too, except that it lets off what the earlier tables already gave away, and finding those is
  only tested.
- Nor can a sum of too few of a district and class's hotels, over any choice of months, even if they
  were regraded, in whichever month. This check is only tested. It gives up on a district and class
  after 1,000 tries, which takes many hotels that take turns to open or have been regraded, and then
  the rule rests on the planner.
- Nor can a sum, a difference or any other combination of one or two hotels' guests, whatever their
  districts, classes and months, unless the earlier tables already gave it. This check is only tested.

A figure and its change give the year before's figure, so those figures go through the last three
checks too, with the release's own tables counted as earlier ones. So it's the third check, with its
exception, that keeps a change from giving away one of the release's blanks. That check also covers each
sensitive cell of the year before, from then on, unless the release's own figures or earlier ones
already give it.

A release records the earlier figures and months that its changes give. These checks, later releases and
the closing of months all go by that record. That it leaves nothing out is only tested.

Each change to the data also checks that the register holds at most 1,000 hotels.

**Only tested,** mostly on random islands and thresholds against a reader who solves the equations,
both in the compiler and through the server's routes:

- The planner's blanks pass those checks, so that a valid release is staged.
- A reader who knows which places had no guests can't find any other sensitive cell, unless earlier
  publications already give it, though they may find a further blank. Other readers can't find a sum of
  those places.
- What the blanks of a row, a column or a subtotal add up to is itself fit to publish, even to a hotel
  that's alone in some of them, unless earlier publications already give that sum.
- What's left of a group's visible cell, after subtracting what one other table of the same period shows
  within it, can't be found if it's unfit to publish, unless earlier publications already give it.
- Nothing is hidden if each district and class is fit to publish in each month. Otherwise the blanks
  are just those of a slow, plain planner, which offers the figures largest first and hides each one
  that would give a secret away. They aren't always the fewest possible.
- A reader who works out the year before from the changes finds no more than those rules allow, in that
  release or a later one. A change is withheld just where the plain planner would hide the earlier
  figure, if it offered first those whose cells are visible now.
- What the withheld figures of a row, a column or a subtotal protect stays protected from later figures
  and changes: its sensitive figures, and their sums with the others, even if the thresholds are
  loosened. So does what a withheld change would leave of a group. The checks above don't look for
  those sums.
- A further blank's explanation is true: it names a secret that showing that cell would give away, or
  says that it would have before further cells were hidden, or that ruling a leak out would take too
  long.
- A release is still safe if the planner runs out of tries for pairs of hotels. It then hides cells
  that the plain planner would show, and their explanations say so. That takes hundreds of lone
  hotels that are often shut or regraded, or that a dozen tables group in different ways.
- A release that's staged with the least memory that will do can still be inspected and approved.
- The publications are listed once each, latest approval first, even if the clock is set back. Those of
  an earlier build go by their times.
- Stray spaces and invisible characters make no new hotel, district or class.
- Who may call each route, that no invitation outlasts a head's removal, and what survives a crash
  or a race.

**Not promised:** that a reader can't narrow a blank down to a range, or that hotels can't get further
by pooling their figures. These sums also remain unprotected:

- A district and class's sum that has enough hotels, so at least three, but a dominant one, over
  several months that aren't a table's period. A quarter less January may give such a sum for February
  and March.
- A sum of three hotels or more, across several districts or classes, that no table shows, unless
  it's the blanks of one row, column or subtotal, a member's cell, what one table leaves of a group,
  or has too few hotels that have all been in one district and class. A district's quarter less its
  January may give the sum of one inn and two villas, and each of those hotels then has the sum of
  the other two.
- So what's left of a group isn't protected, if it has three hotels or more and is none of those, when
  finding it takes two other tables, a table of another period, or a group that only partly overlaps it.
  Nor is such a sum of one member, over months that its table has no cell for.
- What a hotel that's alone in a member has after taking its own figure from the group's, unless the
  group is a subtotal. It's the same as for any hotel in a visible cell: a sum of two others or more.
- In a later release, what's left of a group in the year before, if it was protected only by several
  figures that had no change to withhold, since their cells are blank or gone now.
- A sum that earlier publications already give away. A dominated one can't be taken back when a later
  table makes its months a period.

Staging 20 tables for 150 hotels takes about 0.5 s. The largest release, in slow/largest.sh, takes
about 15 s, and one of that size may need 1 GB. Approving takes as long again. Both grow with the
published tables that overlap it, directly or through others: four such releases over nine years took
the server to 1.7 GB.

Groups cost most when each table has different ones. The largest such release in slow/largest.sh takes
about 25 s, and a second one over the same months 40 s.

Asking for the changes takes two to five times as long, since the year before is planned as a second
release would be. With them, the largest release takes about 25 s, the grouped one about a minute, and a
second grouped one 100 to 140 s and 1.1 GB.

**A request may use 4 GB.** Staging is held to 3 GB and five minutes, and approving has ten, so a release
that's too large fails when it's staged. The largest that we've made have 1,000 hotels and 12 tables
that are grouped differently, and take the server to about 2.3 GB. One has hotels that are mostly shut
(slow/shut_hotels.py), and takes 40 s to stage or approve. Another has seasonal hotels and asks for its
changes, and takes about three minutes.
