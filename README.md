# Safe Hotel Statistics Tables

This HTTP service lets a statistics unit publish tables of guest nights without revealing any one hotel's
business. On a small island, a table by district and class can do just that, either in a cell of its own
or by subtraction from the totals.

Hotels file a *return* of their guest nights for each month. A statistician stages a *release*, which is a
set of tables by district, class or month, with totals. The service leaves a *blank* wherever a figure
would say too much. The unit's head inspects the reason for each blank, and then approves the public
version or rejects it.

A figure is *sensitive* if too few of its hotels had guests, or if one hotel dominates it. Any other figure
is *fit to publish*, and that includes a cell with no returns, which shows 0. Sensitive figures are always
hidden. So are some fit ones, which would give a secret away by subtraction. Those are called *further
blanks*, and the part of the service that chooses them is the *planner*.

## From returns to a published table

Build the service, and start it with a name and a password for the head:

    stet build
    HEAD_NAME=head HEAD_PASSWORD='a long password' tmp/main

Then run this in a second shell. It needs curl and Python 3, and takes seven hotels from their returns to a
published table.

```sh
call() {
  curl -s -w '\n' -X "$1" "127.0.0.1:8080$2" -H "Authorization: Bearer $3" \
    -H 'Content-Type: application/json' -d "$4"
}
field() { python3 -c "import json, sys; print(json.load(sys.stdin)['$1'])"; }
log_in() { call POST /login "" '{"name": "'$1'", "password": "a long password"}' | field token; }
invite() {
  code=$(call POST /accounts $head '{"name": "'$1'", '"$2"'}' | field code)
  call POST /join "" '{"code": "'$code'", "password": "a long password"}' > /dev/null
  log_in $1
}

# The head registers each hotel and invites it, and the hotel files its return for January.
head=$(log_in head)
for entry in North:777 East:500 East:600 East:700 South:300 South:310 South:320; do
  district=${entry%:*} nights=${entry#*:}
  form='{"name": "Hotel '$nights'", "district": "'$district'", "class": "Resort"}'
  hotel=$(call POST /hotels $head "$form" | field id)
  token=$(invite hotel$nights '"role": "hotel", "hotel": "'$hotel'"')
  call PUT /returns/2026-01 $token '{"guest_nights": '$nights'}'
done

# A statistician stages a release.
sam=$(invite sam '"role": "statistician"')
release=$(call POST /releases $sam '{"title": "January", "tables": [{"title": "Guest nights",
  "rows": "district", "columns": "class", "from": "2026-01", "through": "2026-01"}]}' | field id)

# The head inspects it and approves it, and then anyone can download the table.
call GET /releases/$release $head
call POST /releases/$release/approve $head
call GET /publications/$release/tables/1/csv
```

The last call prints this table as CSV. North has one hotel, and South is hidden so that North can't be
found from the total.

| Guest nights | Resort | Total |
|-|-|-|
| East | 1800 | 1800 |
| North | x | x |
| South | x | x |
| Total | 3507 | 3507 |

Approval closes January. It takes no more corrections or late returns, since the old total and a new one
would differ by one hotel's figure. The next two examples go on from here, in the same shell.

### Groups

A table that's mostly blank can combine its districts or classes, with `row_groups` and
`column_groups`:

```sh
release=$(call POST /releases $sam '{"title": "January", "tables": [{"title": "Guest nights",
  "rows": "district", "columns": "class", "from": "2026-01", "through": "2026-01",
  "row_groups": [{"name": "Rest", "members": ["North", "South"]}]}]}' | field id)
call POST /releases/$release/approve $head
call GET /publications/$release/tables/1/csv
```

| Guest nights | Resort | Total |
|-|-|-|
| East | 1800 | 1800 |
| Rest (North + South) | 1707 | 1707 |
| Total | 3507 | 3507 |

A group replaces its members, and is sorted by its own name. With `"subtotal": true`, the members keep
their headings, just before the group's. In the inspection, the preview and the publication, `rows` and
`columns` have a group's name, and the same two keys list the groups that have headings, each with all
its members. A side without any has no such key.

A group's cell is judged on its own returns. Further cells are hidden to protect a member's sensitive
figures, the blanks under a subtotal, and the group's *leftover*, which is what remains of its figure after
subtracting what another table of the same period shows of it. So tables that are grouped alike tend to
have the fewest blanks.

### The change on the year before

A table with `"year_on_year": true` also has `change_percent`, shaped like `guest_nights`. Here each
hotel had 50 fewer guest nights a year earlier:

```sh
for nights in 777 500 600 700 300 310 320; do
  call PUT /returns/2025-01 $(log_in hotel$nights) '{"guest_nights": '$((nights - 50))'}'
done

release=$(call POST /releases $sam '{"title": "January", "tables": [{"title": "Guest nights",
  "rows": "district", "columns": "class", "from": "2026-01", "through": "2026-01",
  "year_on_year": true}]}' | field id)
call POST /releases/$release/approve $head
call GET /publications/$release/tables/1/changes/csv
```

| Guest nights | Resort | Total |
|-|-|-|
| East | 9.1 | 9.1 |
| North | x | x |
| South | x | x |
| Total | 11.1 | 11.1 |

A change is 100 × (now − before) / before, to one decimal place, with halves away from zero. It's
against the returns that were filed under the same row and column, in the same months a year earlier.
If one of those months has no returns, staging fails with `no_returns`.

A figure and its change give the earlier figure, so **approving the changes publishes the year before
too**, and closes its months to corrections. A change is null if its cell is blank, or if the earlier
figure is 0 or has to be hidden. An earlier figure that gives no change is said to be *withheld*.

## Settings

| Setting | Default | |
|-|-|-|
| `HEAD_NAME`, `HEAD_PASSWORD` | | Adds the head's account, the first time that the name is used |
| `MIN_CONTRIBUTORS` | 3 | A cell is hidden if fewer hotels than this had guests. From 3 to 1,000 |
| `MAX_SHARE_PERCENT` | 70 | A cell is hidden if one hotel has more of it than this. From 1 to 99 |
| `HOST`, `PORT`, `DATA` | 127.0.0.1, 8080, data | Where it listens, and the folder for its data |

`MIN_CONTRIBUTORS` and `MAX_SHARE_PERCENT` are the *thresholds*. The server won't start if either is out of
its range.

## Routes

Bodies are JSON. "Staff" are the statisticians and the head. `GET /releases` has the latest staging
first, and `GET /publications` the latest approval. Both come 50 at a time: pass a reply's `next` as
`?cursor=`.

| Route | Who | |
|-|-|-|
| `POST /login` | anyone | `{name, password}` gives a bearer `token` |
| `POST /logout`, `POST /password` | any account | The second takes `{old_password, new_password}` |
| `POST /accounts` | head | `{name, role, hotel}` gives an invitation's `code`. The role is `statistician`, or `hotel` with a hotel's id |
| `POST /join` | anyone | `{code, password}` accepts an invitation |
| `GET /accounts`, `DELETE /accounts/:id` | head | Removing a head also removes the accounts that haven't joined |
| `GET /hotels`, `POST /hotels`, `PUT /hotels/:id` | staff | `{name, district, class}` |
| `PUT /returns/:month` | hotel | `{guest_nights}` files or corrects a month, such as 2026-01 |
| `GET /returns`, `DELETE /returns/:month` | hotel | Its own returns |
| `GET /hotels/:id/returns` | staff | |
| `POST /releases` | statistician | `{title, tables: [{title, rows, columns, from, through}]}`. Rows and columns are two of `district`, `class` and `month`. A table may add `row_groups` and `column_groups`, each a list of `{name, members, subtotal}`, and `year_on_year` |
| `GET /releases` | staff | Each is `staged`, `outdated`, `rejected` or `published` |
| `GET /releases/:id` | staff | Every figure, the reason for each blank, and who hasn't filed |
| `GET /releases/:id/preview` | staff | What the public would get |
| `POST /releases/:id/approve`, `…/reject` | head | A rejection takes `{note}` |
| `GET /publications`, `GET /publications/:id` | anyone | A blank is `null`. The last row and column are the totals |
| `GET /publications/:id/tables/:number/csv` | anyone | A blank is `x`, and tables count from 1. A label that a spreadsheet might misread gets a `'` before it, so a month's row begins `'2026-01` |
| `GET /publications/:id/tables/:number/changes/csv` | anyone | A null is `x`. It's 404 for a table that didn't ask |

## What you can count on

- **Every visible figure is the exact sum of its returns.** This is proved.
- **Every sensitive cell is hidden, and a hidden cell is hidden throughout its release.** This is proved.
- **No blank can be found by adding and subtracting published figures,** from one release or several. This
  is checked on every call, by a check that's proved.
- **No hotel can find another's figure by using its own,** since no combination of just one or two hotels
  can be worked out. This is checked on every call, by a check that's only tested.
- **Nothing is public until the head approves it, and then it never changes.** This is proved.

What's already published can't be taken back. So wherever this page says that something can't be found, it
means that a new release doesn't give it away. Earlier ones may have, as when the thresholds were looser.
The rest of this section has the details, and [Limits](#limits) says what isn't promised.

### Proved

The compiler proves these for every input.

**The tables that staging compiles** (src/promises.stet has the wording):

- Every figure is the exact sum of the stored returns under its row, its column and its period. For a
  group, those are the returns of just the members that its heading has.
- A table has one heading for each district, class, month or group that has returns in its period, unless a
  group replaces it, and then the total.
- Every sensitive cell is hidden, and marked as having too few hotels or a dominant one. No other cell is
  marked that way.
- Cells that hold the same returns are hidden together, in all of a release's tables.
- Every change that's shown comes from the exact sums of the two years' returns, and is rounded once. Its
  cell is visible, and the earlier sum is fit to publish.
- The last step of compiling, which adds the changes, alters no heading, figure or blank.
- The planner is given every *linked* table. That's each published table that shares a month with the
  release, or with another linked table. A table with changes counts for its year before too.
- It's also given all the returns of those months, and every district and class in which each hotel has
  had guests, in any stored month.
- The release records each of those months' *revision*, a count that shows whether the month has changed
  since.

**Every route that changes the data** (src/state.stet, which also checks these at each change):

- Only a hotel changes its returns, and not once their month is published. A correction keeps its return's
  district and class.
- Only a statistician stages a release, and nobody edits one.
- Only the head publishes, and only the public version of a release whose recorded revisions are still
  current and whose thresholds are no looser than the server's.
- Each change to a return revises its month. Each publication revises and closes its tables' months, and
  the earlier months that it records for its changes.
- A publication or a decision never changes.

**Who sees what:**

- The public version has each visible figure and each change as it was, and no figure for a blank.
- Its JSON reads back as that version, with each group's members. The rows that go into its CSV have its
  labels and its figures or changes, with an x for each blank or null.
- What the four public routes read doesn't depend on anything stored but the publications and the head's
  decisions, even when they refuse (src/public_privacy.stet).
- A hotel's account can't open another hotel's stored return, or a stored release.

### Checked on every call

The planner isn't proved. So a separate *audit* checks each release's finished tables, together with the
linked ones (src/audit.stet). If they fail, nothing is staged, and the reply is a 500.

| The audit checks that | The check itself is |
|-|-|
| No row or column has exactly one blank. | Proved |
| No blank of the release can be found by any number of additions and subtractions, and a division by any number below 2^31 - 1. | Proved |
| No earlier blank can be found that way. | Proved |
| No sensitive sum of a district and class can be found, over one month or any of the tables' periods. | Proved |
| No sensitive cell can be found that a group's member would have if the group were a subtotal, or that a table with changes would have had in the year before. | Proved |
| No sum of too few of a district and class's hotels can be found, over any choice of months, even if they were regraded. | Tested |
| No sum, difference or other combination of one or two hotels' guests can be found, whatever their districts, classes and months. | Tested |

All but the first two hold even for a reader who knows which places had no guests. They let off what
earlier tables already gave away, and the code that finds those secrets is only tested.

The search for too few hotels gives up on a district and class after 1,000 tries, and that rule then rests
on the planner. It takes many hotels that take turns to open or have been regraded.

The figures that a release's changes give for the year before are audited too, as a release that follows
it and has no blanks of its own. So a change can't give away one of the release's blanks, which count as
earlier ones there.

Each change to the data also checks that the register holds at most 1,000 hotels.

### Only tested

Most of these are tested on random islands and thresholds, against a reader who solves the equations.

**The blanks:**

- A valid release is staged, which means that the planner's blanks pass the audit.
- A reader who knows which places had no guests can't find any sensitive cell, though they may find a
  further blank. Other readers can't find a sum of those places.
- What the blanks of a row, a column or a subtotal add up to is itself fit to publish, even to a hotel
  that's alone in some of them.
- A group's leftover can't be found if it's sensitive.
- Nothing is hidden if each district and class is fit to publish in each month. Otherwise the blanks are
  just those of a slow, plain planner, which offers the figures largest first and hides each one that would
  give a secret away.
- A further blank's explanation is true. It names a secret that showing the cell would give away, or would
  have before further cells were hidden, or it says that ruling a leak out would take too long.
- A release is still safe if the planner runs out of tries for pairs of hotels. It then hides cells that
  the plain planner would show. That takes hundreds of lone hotels that are often shut or regraded, or that
  a dozen tables group in different ways.

**The changes:**

- Just the tables that ask have changes, and the steps that choose the blanks take no notice of the request.
- A change is given wherever it can be. It's withheld just where the plain planner would hide the earlier
  figure, if it offered first those whose cells are visible now.
- A release records all the earlier figures and months that its changes give. The audit, later releases and
  the closing of months go by that record.
- A reader who works out the year before from the changes finds no more than the rules above allow, in that
  release or a later one.
- No later figure or change gives what withheld figures protect, even if the thresholds are loosened. That's
  the sensitive figures of a row, a column or a subtotal, their sums with its other withheld ones, and the
  leftover that a withheld change would make. The audit doesn't look for those sums.

**The routes:**

- Staging reads the tables and groups from the request, uses the server's thresholds, puts the headings in
  order and saves the result.
- Approval compiles and audits the release again. A release that's staged with the least memory that will
  do can still be inspected and approved.
- A waiting release is listed as `outdated` while its thresholds are looser than the server's.
- A new return takes its hotel's present district and class.
- Each public reply is sent as it was made, and a CSV is written correctly, with its changes and its groups'
  members spelled as shown above.
- The publications are listed once each, latest approval first, even if the clock is set back. Those of an
  earlier build go by their times.
- Stray spaces and invisible characters make no new hotel, district or class.
- Each route admits just the callers that are listed for it, and a hotel's replies tell it nothing of other
  hotels' returns or of stored releases.
- No invitation outlasts a head's removal, and the data stays whole through a crash or a race.

## Limits

### What a reader may still find

A reader may narrow a blank down to a range, and hotels may get further by pooling their figures. These
sums aren't protected either:

- **A dominated sum over months that aren't a table's period,** if its district and class has enough hotels.
  A quarter less January may give such a sum for February and March. It can't be taken back when a later
  table makes those months a period.
- **Most sums of three hotels or more that cross districts or classes, and that no table shows.** A
  district's quarter less its January may give the sum of one inn and two villas, and each of those hotels
  then has the sum of the other two. Such a sum is protected only if it's the blanks of one row, column or
  subtotal, a member's cell or a group's leftover, or has too few hotels that have all been in one district
  and class.
- **Other parts of a group,** with three hotels or more, unless they're of a kind just named. Those are the
  parts that it takes two other tables to find, or a table of another period, or a group that only partly
  overlaps. One member's sum over months that its table has no cell for is another.
- **What a hotel has after taking its own figure from a group's,** where it's alone in a member and the
  group isn't a subtotal. As for any hotel in a visible cell, that's a sum of two others or more.
- **A group's leftover in the year before, in a later release,** if it was protected only by several figures
  that had no change to withhold, since their cells are blank or gone now.

### What may surprise you

- **Blanks build up over years of rolling tables,** since each release has to protect all that it's linked
  to. In one trial with monthly releases, the table of the last twelve months went from 10 blanks in its 117
  cells to 35 after eleven years. Even a first release may have more blanks than the fewest possible.
- **A missing return makes a total low, or reads as growth** if it's missing from the year before. The
  public gets no sign of it. Only the staff's inspection lists who hasn't filed.
- **A hotel that's registered later is listed as not having filed,** even in a release that's already
  published.
- **Filing the same figure again outdates a staged release,** as any change to a return in its months does.
  The release then has to be staged again, and no reply says which hotel it was.
- **A curly apostrophe and a straight one make different names.** "St. John’s" and "St. John's" are two
  districts.
- **`staged_by` names nobody once its account is removed,** since it's only the account's id.
- **On extreme islands, an explanation can run to thousands of words.** That happens when the planner runs
  out of tries, and lists every place that a leak might involve.

## Speed and memory

Staging 20 tables for 150 hotels takes about half a second. Approving a release takes as long again as
staging it did. These are the largest releases that we've made, each for 1,000 hotels (slow/largest.sh runs
all but the last):

| Release | Staging takes about | The server needs up to |
|-|-|-|
| 20 tables, with nearly 20,000 cells | 15 s | 1 GB |
| The same with changes | 25 s | 1 GB |
| Tables that are each grouped differently | 25 s, and 40 s for a second such release | 1 GB |
| The same with changes | 1 minute, and 100 to 140 s for a second | 1.1 GB |
| 12 grouped tables, for hotels that are mostly shut | 40 s | 2.3 GB |
| 12 grouped tables with changes, for seasonal hotels | 3 minutes | 2.3 GB |

Groups cost most when each table has different ones. Asking for the changes takes two to five times as
long, since the year before is planned as a second release would be. Time and memory also grow with the
linked tables: four of the largest releases, over nine years, took the server to 1.7 GB.

A request may use 4 GB. Staging is held to 3 GB and five minutes, and approving has ten, so a release that's
too large fails when it's staged.
