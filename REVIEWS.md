# Reviews

## 2027-01-07, of 66cd478

A second look, where the review below didn't go. Three more bugs, of which the first gives away a sum that
a rule protects. The program hasn't changed since that review, so its two are still open.

### Bugs

**1. The sum of too few regraded hotels can be found by subtraction.** Start on empty data with
`MIN_CONTRIBUTORS=4`. Every hotel is in East, and every table is district by class, in a release of its own.

1. Register A, B and C as Inns, and twelve others: four Inns, four Villas and four Resorts.
2. All file 100 for December 2025. Publish December.
3. Regrade B to Villa, and C to Resort.
4. All file 100 for January 2026. For February, A, B and C file 200, 210 and 220, and the others 0.
5. Publish January, and then January through February.

- Right: the last table's totals are blank. A, B and C are too few, and were all East's Inns, so rule 7 in
  NOTES.md protects their "sum across the other districts and classes that they've been in". README.md
  says the same, of a sum that "has too few hotels that have all been in one district and class".
- Seen: the public gets 1,500 and then 2,130, and so has the three hotels' 630. February's own table is
  then refused as `already_known`. On a like island, the totals were hidden if a table for December through
  January had been published before the last one.
- With the default of 3, rule 10 covers such a sum.

**2. A release that was staged can't be approved.** It's the first release on empty data, with the default
settings. Unlike the first bug of the review below, it asks for no changes.

```python
from random import Random
months = [f"{2024 + n // 12}-{n % 12 + 1:02}" for n in range(36)]
districts = [f"Saint Andrew District {n}" for n in range(47)]
classes = [f"Self-catering class {n}" for n in range(19)]
for n in range(1000):  # Register each hotel in this order, and file its returns.
    rng = Random(n)
    district, hotel_class, size = rng.choice(districts), rng.choice(classes), 10 << rng.randrange(9)
    returns = {month: 0 if rng.random() < 0.85 else size + rng.randrange(size) for month in months}

shapes = [("district", "month", 0, 35), ("class", "month", 0, 35)]
shapes += [("district", "class", at, at + 18) for at in range(10)]
rng, tables = Random(0), []
for rows, columns, first, last in shapes:
    table = {"title": "T", "rows": rows, "columns": columns, "from": months[first], "through": months[last]}
    for side, key in ((rows, "row_groups"), (columns, "column_groups")):
        if side == "month": continue
        names = list(districts if side == "district" else classes)
        rng.shuffle(names)
        size = rng.randrange(2, 7)
        table[key] = [{"name": f"G{at}", "members": names[at : at + size], "subtotal": rng.random() < 0.5}
                      for at in range(0, len(names) - 1, size)]
    tables.append(table)
```

- Right: the approval gets 200. The release is within every limit, it was staged, and nothing has changed
  since. README.md says only that approving "takes as long again".
- Seen: staging gets 201 in 48 s, and the head can inspect it. Approving gets 500 `unsure` after 50 s, "this
  needs more than a request's memory limit of 2147483648 bytes", and so did two more tries after a restart.
  The release stays `staged`, and nothing is published.
- It's an extreme island, whose hotels open two months a year. With 0.75 for 0.85, it's approved in 1.8 GB.

**3. The head is given a false reason for a blank.** Start on empty data with `MIN_CONTRIBUTORS=7`, and
register 17 Inns in East, A to Q in that order. In each month from January 2024 to April 2025, these four
file 100 and the others 0:

    AFGQ AFIL EFMN AHIN ADNO DFMQ DEMP GJLM DFHL DGJQ DHJP CEIL CHMP BKMQ KLMO BLOP

Stage 14 tables of district by class, one for each run of three months, in order, and inspect the last.

- Right: its 1,200 is shown, or its explanation says that ruling a leak out would take too long, as those
  for pairs of hotels do. NOTES.md allows such a blank, but README.md says that an explanation is true, and
  "names a secret". I tried every six of the hotels, and showing this figure gives no combination of theirs.
- Seen: "It would give away East / Inn in 2024-02, 2024-09 and 2025-04, taken together." That sum is no
  secret. It has nine hotels, and the largest has 25% of it.
- It's rare. I also saw it with minimums of 10 and 20, but not in 2,000 such releases with 5.

### For the owner to decide

README.md or NOTES.md allows each of these, and I saw each happen.

1. **A group and tables of other periods give a dominated sum.** In both January and February, the inns are
   East 3 × 700, North 1 × 1000, South 2 × 10 and West 3 × 300. One release has each month's table, and one
   for both months with the group Rest, of East, North and South. The months' tables hide West to protect
   North + South. But Rest's 6,240, less East's 2,100 twice, is 2,040, of which one hotel has 2,000.
2. **Blanks build up over the years.** For 120 hotels, I published five tables each month, with rolling
   years and changes. The last twelve months' district by month began with 10 of its 117 cells blank, and
   had 35 after eleven years. The same release with no earlier ones has 10. Staging went from 1 s to 11 s.
3. **One large release slows all that overlap it.** After the release of bug 2 with 0.75 was published, one
   table of one of its months took 43 s and 1.9 GB to stage, and with its changes 86 s and 2 GB.
4. **Any hotel can keep a release from being approved.** Filing the same figure again outdates it, so a
   hotel can do that after each staging, and no reply says which hotel it was.
5. **Explanations can be too long to read.** In bug 2's release, 3,663 blanks are there because the tries
   for pairs ran out. One's explanation has 26,549 characters, and the inspection is 33 MB.
6. **A curly apostrophe makes a new name.** "Coco's Inn" in "St. John's" and "Coco’s Inn" in "St. John’s" are
   two hotels in two districts, and a hotel can't be removed.
7. **A release forgets who staged it.** `staged_by` is an account's id, which nothing names once that
   account is removed. That's also the only cure for a forgotten password.
8. **A hotel that's registered later is listed as not having filed,** in a release that's already published.

### What I tried

- The limit of tries for pairs, with 1,000 hotels that are often shut or regraded, with and without groups.
  Such a release was approved after a restart, just once of two approvals at a time, while filings, logins
  and public reads each took under 0.1 s.
- Upgrades. The builds of cdd065c and 753f9ab published on about 800 random islands, and today's went on from
  their data with groups, changes, and thresholds from 3 to 7 hotels and 40% to 99%. A separate reader checked
  each figure and change of its 1,900 publications, their blanks and the earlier ones, and rule 10. It found
  nothing that the rules forbid, and no 500.
- Minimums of 5 to 20 with hotels that take turns to open, 200 to 1,000 districts, groups of 200 members, and
  twelve years of monthly releases.
- Both CSVs with 22 odd labels and negative changes, paging past 100, idempotency keys, odd JSON and years,
  bad settings, `HEAD_NAME` set to a statistician's or an invitee's name, and two heads removing each other.
- I couldn't tell from outside whether the audit's limit of 1,000 tries was reached, and didn't try backups.

## 2027-01-07, of aa4c1c2

Two bugs. Neither gives a wrong figure, loses data or gives a secret away.

### Bugs

**1. A release within the limits gets a 500 if it asks for its changes.** It's the first release on
empty data, with the default settings: 1,000 seasonal hotels, and 12 tables that are grouped differently.

```python
from random import Random
months = [f"{2023 + n // 12}-{n % 12 + 1:02}" for n in range(48)]
for n in range(1000):  # Register each hotel in this order, and file its returns.
    rng = Random(n)
    district, hotel_class, size = f"D{rng.randrange(47)}", f"C{rng.randrange(19)}", 10 << rng.randrange(9)
    returns = {month: 0 if rng.random() < 0.3 else size + rng.randrange(size) for month in months}

shapes = [("district", "month", 12, 47), ("class", "month", 12, 47)]
shapes += [("district", "class", 12 + at, 30 + at) for at in range(10)]
rng, tables = Random(0), []
for rows, columns, first, last in shapes:
    table = {"title": "T", "rows": rows, "columns": columns, "from": months[first],
             "through": months[last], "year_on_year": True}
    for side, key in ((rows, "row_groups"), (columns, "column_groups")):
        if side == "month": continue
        names = [f"D{n}" for n in range(47)] if side == "district" else [f"C{n}" for n in range(19)]
        rng.shuffle(names)
        size = rng.randrange(2, 7)
        table[key] = [{"name": f"G{at}", "members": names[at : at + size], "subtotal": rng.random() < 0.5}
                      for at in range(0, len(names) - 1, size)]
    tables.append(table)
```

- Right: 201. It's within every limit in NOTES.md, and the ticket says that those count only the tables'
  own months and cells. Without `year_on_year`, the same tables stage in 87 s and 1 GB.
- Seen: after 100 s, 500 `unsure`, "this needs more than a request's memory limit of 2147483648 bytes".
  Nothing is staged. Another grouping of a like island failed too. README.md warns of this only for a
  second release.
- Smaller islands come close. With all 20 such tables, 500 hotels in 30 districts and 15 classes took
  147 s and 1.9 GB, and 300 hotels in 20 and 10 took 81 s and 1.5 GB. Other runs shared the machine.

**2. `GET /publications` isn't newest first.** Three inns file for January and February 2026. Stage
"January" and then "February". Approve February, and two seconds later January.

- Right: January first. README.md says "newest first", and the list's only time is `published_at`.
- Seen: February (12:46:52), and then January (12:46:54). A reader who watches the top of the list
  misses the new publication.

### For the owner to decide

README.md or NOTES.md allows each of these, and I saw each happen. "3 × 100" is three hotels that each
filed 100.

1. **A dominated sum can be found, and its table is then refused for good.** East has one inn with 300,
   200 and 200 for January to March, and two with 300, 1 and 1. January (900) and the quarter (1,304) are
   both published, which gives 404, of which one hotel has 400. February through March is then
   `already_known`.
2. **So can one across classes.** In February, East has an inn with 1,000 and two villas with 2 each, and
   its other hotels are shut. Tables for January and for both months give East's 1,004. If the same
   release compares the next February with it, East's change is null, but West's and the total's give it.
3. **A withheld change protects less than a blank does.** In January 2025, North has 1 × 1000, South
   2 × 10 and West 3 × 700, all inns, and East has villas of 3 × 300. Every cell of 2026's district by
   month is visible, and East's change is withheld to protect North + South. A later class by month for
   2025 shows Inn (3,120), and West's change gives 2,100. That leaves 1,020, of which one hotel has 1,000.
   If 2025's district by month is published in place of the changes, that later table is hidden.
4. **A blank can have a close bound.** East has a resort of 5,000 and inns of 3 × 2000, and West resorts
   of 3 × 3000 and inns of 3 × 5. All four cells are hidden, but East's total (11,000) less the inns'
   (6,015) shows that the lone resort had at least 4,985.
5. **A hotel in a visible figure can nearly find another.** A group has A's 1 × 500, and B's 1,000 and 2.
   It shows 1,502, so A's hotel has 1,002 for B's 1,000.
6. **Changes that are all null still close the year before.** One hotel has filed for January 2025, which
   was never published. Approving 2026's table shows no change at all, and the other hotels then get
   `month_closed` for 2025, for good. This bears on the open question in NOTES.md.
7. **A missing return reads as growth.** Six hotels file 100 for January 2026, and only three of them have
   filed their 100 for 2025. The public sees +100.0, with no sign of it. Only the staff see who's missing.
8. **The head can act alone,** by using an invitation's code. I staged and approved one release that way,
   and filed a hotel's return.
9. **`already_known` overlooks places with no guests.** East has inns of 3 × 100 and a shut villa, and
   West villas of 4 × 200. After East's 300 is published and `MIN_CONTRIBUTORS` is raised to 4, a table by
   class stages with Inn as a blank, though it's the same 300. Nothing new gets out, but the head isn't told.
10. **In a CSV, a month's row is labelled `'2026-01`,** with an apostrophe, and its column `2026-01`.
    README.md now says so.

### What I tried

- About 9,000 random islands and 31,000 publications through the built server, with groups, changes,
  regrading, zeros, and thresholds that changed between releases. A separate reader checked each figure
  and change, each blank, rules 2, 8, 10, 12 and 15, and on some of them rule 7 with a minimum of four or
  five hotels. It found only the kinds in 2 and 9 above, and no 500.
- Six years of monthly releases for 150 hotels, with rolling years and changes. None was refused, and the
  slowest took 6 s. The largest releases, with long names, staged while public reads went on.
- Strangers and each role on the staff's reads, repeated requests, approvals racing a correction, a kill
  and restart, a journal cut short (it refuses to start), a removed head, odd names, months and CSV labels.
- I didn't get a leak from a group and a table of another period, in one try, and didn't reach the limit
  of tries for pairs. I didn't aim at the audit's limit of 1,000 tries.
