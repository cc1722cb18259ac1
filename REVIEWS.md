# Reviews

## 2027-01-08, of commit 26857ad

One bug was found, in a scan's summary. Short of putting back an old ledger or deleting one, nothing
made a number go out twice, lost a scan or made a crash cost more than the allowance.

### Bug: a scan outside the ranges is also counted as "already on shipment"

    cartons -d plant customer acme --allowance 50
    cartons -d plant add acme 1000 99999
    cartons -d plant issue acme -n 3
    printf '1000\n1001\n1002\n' | cartons -d plant scan acme --shipment t1
    cartons -d plant remove acme 1000 99999
    cartons -d plant add acme 1000 1001
    printf '1001\n1002\n' | cartons -d plant scan acme --shipment t2

The right answer has each scan once. The ticket says that `scan` treats a removed range's numbers as
outside, and NOTES.md that such a scan "is counted as outside, and only there".

    2 scans
      1 already on shipment T1: 1001
      1 outside the customer's ranges: 1002

The program counted 1002 twice, so its lines add up to 3 of 2 scans:

    2 scans
      2 already on shipment T1: 1001-1002
      1 outside the customer's ranges: 1002

`--check` does the same. A batch with 1002 alone lists it only as outside. The exit code, 3, and what's
saved are right.

### For the owner to decide

These are gaps that the claims, README.md or NOTES.md leave. Each was tried, and could hurt a user.

1. **A correction hides the wrong labels that haven't reached the dock.** With 1000-10001 issued from
   1000-99999, and the range corrected to 1000-9999, an unscanned 10001 is nowhere in the report, and
   `trace` refuses it. Its first scan does exit with 3. A 10000 that was loaded before the correction
   stays in the manifest, and `close` seals that truck with no warning.
2. **An old or deleted ledger repeats numbers with no warning, and README.md's remedy is easy to get
   wrong after a correction.** Back up a ledger with 1000-99999 and 200000-200099, correct the first
   range, and issue 200000 and 200001. Restore the backup, throw away 50 numbers by `--bulk`, and
   correct it again. 200000 and 200001 go out again, since the 50 came from the mistyped range.
3. **Two cartons with one label can pass with exit code 0,** if they're in separate batches for the
   same truck, or the second batch has no `--shipment`. The summary says "scanned before".
4. **A scan file that's cut short can ship the wrong carton.** With 1-1234 issued, `1233\n12` loads 12
   and 1233 and exits with 0, though its last line has no newline. A scan can't be undone.
5. **A misread scan in an abandoned block clears real doubt.** After a kill at 1007, with 1007-1014
   abandoned, a scan of 1014 exits with 0, and the report calls 1008-1013 issued. They never went out.
6. **A scan outside the ranges is forgotten.** Scan 2000 (exit code 3) and then add 2000-2999, and 2000
   goes out, though a carton may have it.
7. **Requests that are sent ahead can use up a range.** `yes | cartons … issue acme`, into a reader
   that stalled and then took one number, spent all of 1000-9999 with an allowance of 50.
8. **One number can go out after its range is removed,** if its write was waiting on a full pipe.
9. **Exit code 1 doesn't always mean that nothing changed.** With their output sent to a full disk,
   `scan --shipment` and `unload` save the change, and then exit with 1, as a refusal does.
10. **Scattered scans ahead of the line slow it on a large ledger.** With a million scattered scans
    saved, and 200 more of numbers not yet issued, 1,200 numbers took 46 s. Before those 200, 2,000
    numbers took 9 s.

### What else was tried

- 400 random runs of 120 steps on the built program, against a separate model: overlapping additions
  and removals under a running issuer, kills, scans, checks, loading, unloading, closing and `trace`.
  Only the bug above showed.
- The issuer with 200 kills at random times, a stop signal on a full pipe, `nohup`, a terminal that
  hangs up, closed and non-blocking streams, a reader that stalls for 70 s, and requests that come at
  the ten-second idle limit or are split across it.
- A ledger that's cut short, empty, or replaced while in use, a data folder that's swapped under one
  issuer while a second starts, hard and symbolic links, and other files in the data folder.
- Each of `issue`, `manifest` and `report` piped into the program. Scans with signs, CRs, byte-order
  marks, NULs, too many digits or a 50 MB line, and the lowest and highest numbers.
- 1,000 ranges with a batch of 900,000 scans (7 s), and correcting a range that has a million scattered
  scans (under a second).

Power cuts, and several users sharing a data folder, weren't tried.
