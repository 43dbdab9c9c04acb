# Safe Hotel Statistics Tables

An HTTP service that compiles hotels' returns into tables that are safe to publish.

Hotels file their guest nights for each month. A statistician stages a release of tables by district,
class or month, with totals. The service hides each cell that has too few hotels or one dominant
hotel, and then the further cells that would give those away, or would give away such a sum of one
district and class over several months. The unit's head inspects the reason for each blank, and
approves the public version.

## Running it

    stet build
    HEAD_NAME=head HEAD_PASSWORD='a long password' tmp/main

| Setting | Default | |
|-|-|-|
| `HEAD_NAME`, `HEAD_PASSWORD` | | Adds the head's account, the first time that the name is used |
| `MIN_CONTRIBUTORS` | 3 | A cell is hidden if fewer hotels than this had guests. At least 3 |
| `MAX_SHARE_PERCENT` | 70 | A cell is hidden if one hotel has more of it than this |
| `HOST`, `PORT`, `DATA` | 127.0.0.1, 8080, data | Where it listens, and the folder for its data |

This takes seven hotels from their returns to a published table:

```sh
call() { curl -s -X "$1" "127.0.0.1:8080$2" ${3:+-H "Authorization: Bearer $3"} ${4:+--json "$4"}; }
field() { python3 -c "import json, sys; print(json.load(sys.stdin)['$1'])"; }
log_in() { call POST /login "" '{"name": "'$1'", "password": "a long password"}' | field token; }
invite() {
  code=$(call POST /accounts $head '{"name": "'$1'", '"$2"'}' | field code)
  call POST /join "" '{"code": "'$code'", "password": "a long password"}'
  log_in $1
}

head=$(log_in head)
for entry in North:777 East:500 East:600 East:700 South:300 South:310 South:320; do
  district=${entry%:*} nights=${entry#*:}
  form='{"name": "Hotel '$nights'", "district": "'$district'", "class": "Resort"}'
  hotel=$(call POST /hotels $head "$form" | field id)
  token=$(invite hotel$nights '"role": "hotel", "hotel": "'$hotel'"')
  call PUT /returns/2026-01 $token '{"guest_nights": '$nights'}'
done

sam=$(invite sam '"role": "statistician"')
release=$(call POST /releases $sam '{"title": "January", "tables": [{"title": "Guest nights",
  "rows": "district", "columns": "class", "from": "2026-01", "through": "2026-01"}]}' | field id)
call GET /releases/$release $head
call POST /releases/$release/approve $head
call GET /publications/$release/tables/1/csv
```

North has one hotel, and South is hidden so that North can't be found from the total:

| Guest nights | Resort | Total |
|-|-|-|
| East | 1800 | 1800 |
| North | x | x |
| South | x | x |
| Total | 3507 | 3507 |

## Routes

Bodies are JSON. "Staff" are the statisticians and the head. The two lists of releases come newest
first, 50 at a time: pass a reply's `next` as `?cursor=`.

| Route | Who | |
|-|-|-|
| `POST /login` | anyone | `{name, password}` gives a bearer `token` |
| `POST /logout`, `POST /password` | any account | The second takes `{old_password, new_password}` |
| `POST /accounts` | head | `{name, role, hotel}` gives an invitation's `code`. The role is `statistician`, or `hotel` with a hotel's id |
| `POST /join` | anyone | `{code, password}` accepts an invitation |
| `GET /accounts`, `DELETE /accounts/:id` | head | |
| `GET /hotels`, `POST /hotels`, `PUT /hotels/:id` | staff | `{name, district, class}` |
| `PUT /returns/:month` | hotel | `{guest_nights}` files or corrects a month, such as 2026-01 |
| `GET /returns`, `DELETE /returns/:month` | hotel | Its own returns |
| `GET /hotels/:id/returns` | staff | |
| `POST /releases` | statistician | `{title, tables: [{title, rows, columns, from, through}]}`. Rows and columns are two of `district`, `class` and `month` |
| `GET /releases` | staff | Each is `staged`, `outdated`, `rejected` or `published` |
| `GET /releases/:id` | staff | Every figure, the reason for each blank, and who hasn't filed |
| `GET /releases/:id/preview` | staff | What the public would get |
| `POST /releases/:id/approve`, `…/reject` | head | A rejection takes `{note}` |
| `GET /publications`, `GET /publications/:id` | anyone | A blank is `null`. The last row and column are the totals |
| `GET /publications/:id/tables/:number/csv` | anyone | A blank is `x`. Tables count from 1 |

## How sure it is

**Proved,** of the tables that staging compiles, for whatever is stored (src/promises.stet has the wording):

- Every figure is the exact sum of the stored returns under its row, its column and its period.
- A table has one heading for each district, class or month that has returns in its period, and then
  the total. That they're in order is only tested.
- Every cell with too few contributors, or a dominant one, is hidden, and marked with which it is. No
  other cell is marked that way.
- Cells that hold the same returns are hidden together, in all of a release's tables.
- The blanks are chosen with every published table in view that shares a month with the release, or
  with another such table. A revision of any of those months outdates the release.
- The public version has each visible figure unchanged, and no figure for a blank.
- The JSON that the public gets reads back as that version, and the CSV's rows have its labels and
  figures, with an x for each blank. Quoting those rows is only tested.

**Proved** of who sees what:

- A hotel's account can't open another hotel's stored return, or a stored release, and a hotel's list
  of returns has only its own. That its other replies tell it nothing is only tested.
- No reply or refusal of the three public routes depends on anything stored but the publications and
  the head's decisions (src/public_privacy.stet).

**Proved** of every route that changes the data, and also checked at each change (src/state.stet):

- Only a hotel changes its returns, and not once their month is published.
- Only a statistician stages a release, and nobody edits one.
- Only the head publishes, and only the public version of a release whose months haven't been revised
  since it was compiled. Each change to a return revises its month, and so does each publication.
- A publication or a decision never changes.

**Checked on every call:**

- No row or column has exactly one blank. A release that failed this check wouldn't be staged, and
  the check itself is proved.
- The register holds at most 1,000 hotels.

**Only tested,** mostly on random islands against a reader who solves the equations:

- No blank, and no single return, can be found by any number of additions and subtractions, across
  all of a release's tables and the earlier publications.
- Nor can a district and class's sum, even if no table shows it: over any choice of months if it has
  too few hotels, or over one month or the period of any of those tables if one hotel dominates it.
- What a row's or a column's blanks add up to is itself fit to publish, unless earlier publications
  already give that sum.
- Nothing is hidden if each district and class is fit to publish in each month. Otherwise the blanks
  are just those of a slow, plain planner, which offers the figures largest first and hides each one
  that would give a secret away. They aren't always the fewest possible.
- A further blank's explanation is true: it names a secret, which showing that cell would give away.
- Who may call each route, and what survives a crash or a race.

**Not promised:** that a reader can't narrow a blank down to a range, or that a hotel can't get further
by using its own figures across several rows and columns. These sums also remain unprotected:

- A district and class's sum that has enough hotels but a dominant one, over several months that
  aren't a table's period. A quarter less January may give such a sum for February and March.
- A sum across several districts or classes that no table shows, unless it's the blanks of one row or
  column. That includes a hotel's sum across the classes that it has been graded in.
- A sum that earlier publications already give away. A dominated one can't be taken back when a later
  table makes its months a period.

Staging 20 tables for 150 hotels takes about 0.2 s. The largest release, in slow/largest.sh, takes
about 12 s, and one of that size may need 1 GB.
