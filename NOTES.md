# Notes

## Rules that must always hold
1. No number is issued twice, even if the scans suggest that it went unused, or its range is removed
   and added again.
2. No number is handed out until its reservation is safe on the disk.
3. Neither one crash, nor a run with `-n` whose output is all lost, costs a customer more numbers than
   its allowance. With `--bulk`, or a line that sends requests ahead of its need, this leaves out
   those written and never used.
4. The report has each number of a range, and each shipped, issued or doubtful one outside the
   ranges, exactly once and in the right category.
5. Every number that's issued comes from one of the ranges that its customer has at the time.
6. Once a number is recorded as scanned at the dock, it stays shipped and isn't handed out.
7. A batch never exits with 0 if it has one of the customer's numbers twice, if it's for one shipment
   and has a number from another, or if it has a number that was untouched at its first recorded scan.
   The last of those leaves out the scans of earlier releases.
8. A batch's summary counts each scan exactly once.
9. No number is ever on two of a customer's shipments, and every number on a shipment is shipped in
   the report.
10. A closed shipment never changes.
11. Even in a crash, a batch's scans and its loading are saved together or not at all. An unloading or
    a range's removal is also saved whole or not at all.
12. `scan --check` changes nothing, and nor does a refused `scan`, `unload`, `close` or `remove`.
13. A removal leaves the customer's other ranges, their order and their part of the report as they
    were.

## Other rules

### Customers and ranges
- A customer's name has only the letters a to z, digits and hyphens.
- Numbers are unique for each customer, so two customers may supply the same ones.
- A number has up to 18 digits. Leading zeros are accepted and not printed, so padding, prefixes and
  check digits are the label printer's job.
- An allowance is at least 1, and can't be lowered below the size of a block that's still reserved.
- A customer's ranges can't overlap, and are used in the order they were added, even a corrected one.
- A range may be removed however much of it has been used. Its numbers are then outside the ranges, but
  shipped ones stay on their shipments, and can be unloaded.

### The issuer
- A customer has one issuer at a time. A second waits a second, and is then refused.
- A block is sized so that saving takes about 1% of the time, and has at least one number. Beyond that,
  it's never more than the allowance, even with `--bulk`, a twentieth of the untouched numbers, twice the
  last block, or what's left of the count after `-n`.
- The issuer gives back the rest of its block at the end of its input, at SIGINT, SIGTERM or SIGHUP, and
  after ten idle seconds. It also does at its next request if the block's range has been removed, even
  if those numbers have been added again.
- `issue -n 0` only abandons a dead issuer's block.
- `issue -n K` is held to the allowance as it is when the run starts. A refusal changes nothing, so
  it leaves a dead issuer's block reserved. Lowering the allowance later only limits the run's blocks.
- A number whose write fails is doubtful, and the issuer stops. On a full disk its first digits may
  have been written, so a last line with no newline is no carton's number.
- A running issuer stops if the ledger has lost its reservation, its place while it was idle, or any
  range, removal, spent number or scan that the issuer has read there.

### Scans
- A batch is saved when its input ends, so one that's interrupted records nothing.
- `scan` and `unload` refuse an unknown customer, a damaged ledger or a closed shipment without waiting
  for input, and so does `unload` an unknown shipment. One that's closed while they wait is refused at
  the end. A closed shipment refuses even an empty batch.
- A number that an earlier batch had is listed as "scanned before", which isn't an error, since a file
  may be recorded twice. A withheld one is listed as withheld instead. With `--shipment`, one that's on
  another shipment, open or closed, is listed as "already on shipment" in place of either. Those lines
  come oldest shipment first, above "scanned before".
- A number that's first scanned in an abandoned block is never withheld, as in a held one.
- Only a batch's first scan of one of the customer's numbers is classed by the ledger. Each further
  one counts as "repeated in this batch".
- Every scan outside the customer's ranges is counted as outside, and only there. It's then dropped,
  so if a range with that number is added later, it has the category that it had before that scan.
- A scan inside a reserved or abandoned block is taken to be of a label that its issuer handed out,
  so even a misread one vouches for the numbers below it in that block. One from before the block was
  reserved vouches for nothing, since a block stops below it. Nor does one that the issuer finds ahead
  of it at its next request, since it then takes a new block.
- `scan --check` answers for the ledger as it is when its input ends, and holds no number for the load
  that follows. It doesn't try the disk, so it can't foresee a save that fails.

### Shipments
- An ID has 1 to 40 ASCII letters, digits and hyphens, and doesn't begin with a hyphen. Case doesn't
  matter.
- A shipment belongs to one customer, so two customers may use the same ID. It can't be renamed or
  removed.
- Its first batch creates it even if that's empty, or none of its numbers join.
- `unload` counts each number once. It's refused if a line that isn't blank is not a number on that
  shipment, and gives the first such line's position, counting blank ones, and what it has.

### Reports and lookups
- However slowly a command runs, it answers from one saved state of a customer's ledger, and never fails
  because another has saved meanwhile.
- Counts never have commas.
- A removed range leaves the report. `--numbers` lists the used numbers outside the ranges too, but no
  line says that a block is held there.
- `trace` answers for a used number outside the ranges, as in `1001: shipped, on T1, outside the ranges`,
  and refuses an untouched one. What isn't a number of up to 18 digits is a wrong command line.
