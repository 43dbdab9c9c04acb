# Notes

## Open questions

- **How few is "too few", and how large is "dominant"?** The spec doesn't say. A figure is hidden
  if fewer than 3 hotels had guests in it, or if one hotel has more than 70% of it. Both are settings.
- **Is a chain one contributor?** Here each hotel is its own. Three hotels of one owner count as three.
- **May a published month be corrected?** Here it may not, and it takes no late returns either,
  since the old total and the new one would differ by one hotel's figure.
- **What does a return hold?** Here it's one month's guest nights, the only figure that the spec names.

## Rules that must always hold

1. A figure with too few hotels in it, or one dominant hotel, is never published.
2. No published row or column lets a single hidden cell be found by subtraction.
3. A cell hidden in one table is hidden wherever it appears in the release.
4. Every visible figure is the exact sum of its returns.
5. Nothing is public until the unit's head approves it, and what they approved never changes.
6. Only a hotel can file its returns, and only it and the unit's staff can read them.
