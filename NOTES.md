# Notes

## Open questions
- **May two customers supply the same numbers?** We assume so, since each chooses its own. "Never
  twice" holds for each customer, and scans are recorded for one customer at a time.
- **What should an allowance of 0 mean?** It's refused. A kill between saving a number and handing
  it out loses that number, so no issuer could keep to it.
- **Do several packing lines serve one customer at once?** We assume that they share one issuer. A
  second is refused, since one power cut would waste both reservations.
- **Who guards against an old copy of the data?** We assume that the plant does. A ledger that's
  restored from a backup, or copied to a second machine, doesn't know what was issued since. Nor
  does a new one, if a ledger is deleted and its customer is registered again.
- **What if a scan is recorded while that very number is being written?** The number still goes out.
  To stop it, the dock would have to wait for every write, and so for a line that has stalled.
- **May one scan vouch for the rest of its block?** We assume so. If the dock misreads 60 in the
  abandoned block 32-63, then 32-59 count as issued, sent or not. Otherwise every unscanned number
  of that block would stay doubtful. None is reused either way.
- **Do numbers that are waiting in a pipe count against the allowance?** We assume not, since they've
  been written. But `issue -n` can run about 12,000 ahead of a slow printer, and a power cut loses
  those. A line that asks for one at a time isn't affected. Otherwise `-n` would have to go.
- **Should a scan outside the customer's ranges be remembered?** It's listed and then dropped, so if
  a range with that number is added later, the number goes out, unless it's scanned again first.
  Keeping it would also withhold numbers for each carton that was scanned under the wrong customer.
- **Is a number that's scanned twice in one batch an error?** We assume that it's one carton scanned
  twice, so it's listed and the exit code is 0. If it could be two cartons, the code should be 3.
- **Will the dock see many scattered numbers that were never issued?** We assume not. Each run of
  them costs a save: about 0.4 ms on a small ledger here, and 20 to 45 ms on one with 500,000
  scattered scans. Avoiding that would mean saving which scans came before each block.

## Rules that must always hold
1. No number is issued twice, even if the scans suggest that it went unused.
2. No number is handed out until its reservation is safe on the disk.
3. One crash wastes no more of a customer's numbers than that customer allows.
4. The report puts every number of a range in exactly one category, and it's the right one.
5. Every number that's issued comes from one of that customer's ranges.
6. Once a number is recorded as scanned at the dock, it stays shipped and isn't handed out.

## Other rules
- A number has up to 18 digits. Leading zeros are accepted and not printed, so padding, prefixes and
  check digits are the label printer's job.
- A customer's name has only the letters a to z, digits and hyphens.
- A customer's ranges can't overlap or be removed, and are used in the order they were added.
- An issuer that runs out of numbers exits with 1. A second issuer waits a second before it's refused.
- The allowance can't be lowered below the size of a block that's still reserved.
- A number whose write fails is doubtful, and the issuer stops. On a full disk its first digits may
  have been written, so a last line with no newline is no carton's number.
- A batch of scans is saved when its input ends, so one that's interrupted records nothing.
- A number that's scanned again is listed, but isn't an error, since a file may be recorded twice.
- A scan can't be undone. One of an untouched number counts as shipped, and that number is skipped.
- A scan inside a reserved or abandoned block is taken to be of a label that its issuer handed out.
  One from before the block was reserved vouches for nothing, so no block is reserved around it. Nor
  does one that the issuer finds ahead of it at its next request, since it then takes a new block.
- A running issuer stops if the ledger has lost its reservation, its place while it was idle, or any
  range, spent number or scan that the issuer has read there.
