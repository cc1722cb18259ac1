# Notes

## Open questions
None.

## Rules that must always hold
1. No number is issued twice, even if the scans suggest that it went unused.
2. No number is handed out until its reservation is safe on the disk.
3. One crash wastes no more of a customer's numbers than that customer allows. With `--bulk`, or a
   line that sends requests ahead of its need, this leaves out those written and never used.
4. The report puts every number of a range in exactly one category, and it's the right one.
5. Every number that's issued comes from one of that customer's ranges.
6. Once a number is recorded as scanned at the dock, it stays shipped and isn't handed out.
7. Without `--bulk`, a run with `-n` never costs a customer more numbers than its allowance, even if
   all of its output is lost.
8. A batch that has one of the customer's numbers twice never exits with 0.

## Other rules
- Numbers are unique for each customer, so two customers may supply the same ones.
- A number has up to 18 digits. Leading zeros are accepted and not printed, so padding, prefixes and
  check digits are the label printer's job.
- A customer's name has only the letters a to z, digits and hyphens.
- A customer's ranges can't overlap or be removed, and are used in the order they were added.
- A customer has one issuer at a time. A second waits a second, and is then refused.
- An issuer that runs out of numbers exits with 1.
- `issue -n K` is held to the allowance as it is when the run starts. A refusal changes nothing, so
  it leaves a dead issuer's block reserved. Lowering the allowance later only limits the run's blocks.
- An allowance of 0 is refused, since a crash can always cost a number.
- The allowance can't be lowered below the size of a block that's still reserved.
- A number whose write fails is doubtful, and the issuer stops. On a full disk its first digits may
  have been written, so a last line with no newline is no carton's number.
- A batch of scans is saved when its input ends, so one that's interrupted records nothing.
- A number that an earlier batch had is listed as "scanned before", but isn't an error, since a file
  may be recorded twice.
- Only a batch's first scan of one of the customer's numbers is classed by the ledger. Each further
  one counts as "repeated in this batch", and the batch is still recorded.
- Every scan outside the customer's ranges is counted as outside, and only there. It's then dropped,
  so if a range with that number is added later, the number goes out unless it's scanned again first.
- A scan that's recorded while that very number is being written doesn't stop it.
- A scan can't be undone. One of an untouched number counts as shipped, and that number is skipped.
- A scan inside a reserved or abandoned block is taken to be of a label that its issuer handed out,
  so even a misread one vouches for the numbers below it in that block. One from before the block was
  reserved vouches for nothing, so no block is reserved around it. Nor does one that the issuer finds
  ahead of it at its next request, since it then takes a new block.
- A running issuer stops if the ledger has lost its reservation, its place while it was idle, or any
  range, spent number or scan that the issuer has read there.
