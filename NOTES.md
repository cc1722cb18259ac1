# Notes

## Rules that must always hold
1. No number is issued twice, even if the scans suggest that it went unused, or its range is removed
   and added again.
2. No number is handed out until its reservation is safe on the disk.
3. Neither one crash, nor a run with `-n` whose output is all lost, costs a customer more numbers than
   its allowance. With `--bulk`, or a line that sends requests ahead of its need, this leaves out
   those written and never used.
4. The report has each number of a range, and each shipped, issued or doubtful one outside the
   ranges, exactly once and in the right category.
5. Every number that's issued comes from one of the ranges that its customer has at the time.
6. Once a number is recorded as scanned at the dock, it stays shipped and isn't handed out.
7. A batch never exits with 0 if it has one of the customer's numbers twice, if it's for one shipment
   and has a number from another, or if it has a number that was untouched at its first recorded scan.
   The last of those leaves out the scans of earlier releases.
8. A batch's summary counts each scan exactly once.
9. No number is ever on two of a customer's shipments, and every number on a shipment is shipped in
   the report.
10. A closed shipment never changes.
11. Even in a crash, a batch's scans and its loading are saved together or not at all. An unloading or
    a range's removal is also saved whole or not at all.
12. `scan --check` changes nothing, and nor does a refused `scan`, `unload`, `close` or `remove`.
13. A removal leaves the customer's other ranges, their order and their part of the report as they
    were.

## Other rules
- Numbers are unique for each customer, so two customers may supply the same ones.
- A number has up to 18 digits. Leading zeros are accepted and not printed, so padding, prefixes and
  check digits are the label printer's job.
- A customer's name has only the letters a to z, digits and hyphens.
- A customer's ranges can't overlap, and are used in the order they were added.
- A range may be removed however much of it has been used. If a later range has its numbers, each keeps
  its category, and only the untouched ones go out.
- Shipped numbers that a removal leaves outside the ranges stay on their shipments, and can be unloaded.
- A block that's held outside the ranges counts as it would in one, but the report has no line to say
  that it's held.
- If an issuer's block is in a removed range, it gives back the rest at its next request, even if those
  numbers have been added again. If no other range has a number then, it has run out.
- A customer has one issuer at a time. A second waits a second, and is then refused.
- An issuer that runs out of numbers exits with 1.
- `issue -n K` is held to the allowance as it is when the run starts. A refusal changes nothing, so
  it leaves a dead issuer's block reserved. Lowering the allowance later only limits the run's blocks.
- An allowance of 0 is refused, since a crash can always cost a number.
- The allowance can't be lowered below the size of a block that's still reserved.
- A number whose write fails is doubtful, and the issuer stops. On a full disk its first digits may
  have been written, so a last line with no newline is no carton's number.
- A batch of scans is saved when its input ends, so one that's interrupted records nothing.
- A number that an earlier batch had is listed as "scanned before", but isn't an error, since a file
  may be recorded twice. With `--shipment`, one that's on another shipment, open or closed, is listed
  as "already on shipment" instead. Those lines come oldest shipment first, above "scanned before".
- A number that was untouched at its first recorded scan is listed as "never issued, and now withheld"
  in place of "scanned before", for good. One that was in a reserved or abandoned block then never
  is, even once the issuer has skipped it.
- Only a batch's first scan of one of the customer's numbers is classed by the ledger. Each further
  one counts as "repeated in this batch", and the batch is still recorded.
- Every scan outside the customer's ranges is counted as outside, and only there. It's then dropped,
  so if a range with that number is added later, it has the category that it had before that scan.
- A scan or a removal that's recorded while that very number is being written doesn't stop it.
- A scan can't be undone. One of an untouched number counts as shipped, and that number is skipped.
- A scan inside a reserved or abandoned block is taken to be of a label that its issuer handed out,
  so even a misread one vouches for the numbers below it in that block. One from before the block was
  reserved vouches for nothing, so no block is reserved around it. Nor does one that the issuer finds
  ahead of it at its next request, since it then takes a new block.
- A running issuer stops if the ledger has lost its reservation, its place while it was idle, or any
  range, removal, spent number or scan that the issuer has read there.
- However slowly a command runs, it answers from one saved state of a customer's ledger, and never fails
  because another has saved meanwhile.
- Counts never have commas.
- A shipment belongs to one customer, so two customers may use the same ID. It can't be renamed,
  removed or opened again.
- A shipment's first batch creates it, even if that's empty or none of its numbers join.
- Every number of a batch that's in the customer's ranges and on no other shipment joins, even one
  that was never issued, or was scanned before.
- A batch for a closed shipment is refused even if it's empty, and its scans aren't recorded.
- A damaged ledger is refused before `scan` or `unload` waits for input, as an unknown customer is.
- `unload` counts each number once. It's refused as a whole if a line that isn't blank is not a number
  on that shipment, and gives the first such line's position, counting blank ones, and what it has.
- `scan --check` answers for the ledger as it is when its input ends, and holds no number for the load
  that follows. It doesn't try the disk, so it can't foresee a save that fails.
- `trace` refuses an untouched number outside the ranges. What isn't a number of up to 18 digits is a
  wrong command line.
