# Notes

## Open questions
- **May two customers supply the same numbers?** We assume so, since each chooses its own. "Never
  twice" holds for each customer, and scans are recorded for one customer at a time.
- **What should an allowance of 0 mean?** It's refused. A kill between saving a number and handing
  it out loses that number, so no issuer could keep to it.
- **Do several packing lines serve one customer at once?** We assume that they share one issuer. A
  second is refused, since one power cut would waste both reservations.
- **Who guards against an old copy of the data?** We assume that the plant does. A ledger that's
  restored from a backup, or copied to a second machine, doesn't know what was issued since.

## Rules that must always hold
1. No number is issued twice, even if the scans suggest that it went unused.
2. No number is handed out until its reservation is safe on the disk.
3. One crash wastes no more of a customer's numbers than that customer allows.
4. The report puts every number of a range in exactly one category, and it's the right one.
5. Every number that's issued comes from one of that customer's ranges.
6. Once a number is recorded as scanned at the dock, it stays shipped and isn't handed out.
