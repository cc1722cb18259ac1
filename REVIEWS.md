# Reviews

## 2027-01-08, of commit 26857ad

One bug was found, in a scan's summary. Short of putting back an old ledger or deleting one, nothing
made a number go out twice, lost a scan or made a crash cost more than the allowance.

### Bug: a scan outside the ranges is also counted as "already on shipment"

    cartons -d plant customer acme --allowance 50
    cartons -d plant add acme 1000 99999
    cartons -d plant issue acme -n 3
    printf '1000\n1001\n1002\n' | cartons -d plant scan acme --shipment t1
    cartons -d plant remove acme 1000 99999
    cartons -d plant add acme 1000 1001
    printf '1001\n1002\n' | cartons -d plant scan acme --shipment t2

The right answer has each scan once. The ticket says that `scan` treats a removed range's numbers as
outside, and NOTES.md that such a scan "is counted as outside, and only there".

    2 scans
      1 already on shipment T1: 1001
      1 outside the customer's ranges: 1002

The program counted 1002 twice, so its lines add up to 3 of 2 scans:

    2 scans
      2 already on shipment T1: 1001-1002
      1 outside the customer's ranges: 1002

`--check` does the same. A batch with 1002 alone lists it only as outside. The exit code, 3, and what's
saved are right.

### For the owner to decide

These are gaps that the claims, README.md or NOTES.md leave. Each was tried, and could hurt a user.

1. **A correction hides the wrong labels that haven't reached the dock.** With 1000-10001 issued from
   1000-99999, and the range corrected to 1000-9999, an unscanned 10001 is nowhere in the report, and
   `trace` refuses it. Its first scan does exit with 3. A 10000 that was loaded before the correction
   stays in the manifest, and `close` seals that truck with no warning.
2. **An old or deleted ledger repeats numbers with no warning, and README.md's remedy is easy to get
   wrong after a correction.** Back up a ledger with 1000-99999 and 200000-200099, correct the first
   range, and issue 200000 and 200001. Restore the backup, throw away 50 numbers by `--bulk`, and
   correct it again. 200000 and 200001 go out again, since the 50 came from the mistyped range.
3. **Two cartons with one label can pass with exit code 0,** if they're in separate batches for the
   same truck, or the second batch has no `--shipment`. The summary says "scanned before".
4. **A scan file that's cut short can ship the wrong carton.** With 1-1234 issued, `1233\n12` loads 12
   and 1233 and exits with 0, though its last line has no newline. A scan can't be undone.
5. **A misread scan in an abandoned block clears real doubt.** After a kill at 1007, with 1007-1014
   abandoned, a scan of 1014 exits with 0, and the report calls 1008-1013 issued. They never went out.
6. **A scan outside the ranges is forgotten.** Scan 2000 (exit code 3) and then add 2000-2999, and 2000
   goes out, though a carton may have it.
7. **Requests that are sent ahead can use up a range.** `yes | cartons … issue acme`, into a reader
   that stalled and then took one number, spent all of 1000-9999 with an allowance of 50.
8. **One number can go out after its range is removed,** if its write was waiting on a full pipe.
9. **Exit code 1 doesn't always mean that nothing changed.** With their output sent to a full disk,
   `scan --shipment` and `unload` save the change, and then exit with 1, as a refusal does.
10. **Scattered scans ahead of the line slow it on a large ledger.** With a million scattered scans
    saved, and 200 more of numbers not yet issued, 1,200 numbers took 46 s. Before those 200, 2,000
    numbers took 9 s.

### What else was tried

- 400 random runs of 120 steps on the built program, against a separate model: overlapping additions
  and removals under a running issuer, kills, scans, checks, loading, unloading, closing and `trace`.
  Only the bug above showed.
- The issuer with 200 kills at random times, a stop signal on a full pipe, `nohup`, a terminal that
  hangs up, closed and non-blocking streams, a reader that stalls for 70 s, and requests that come at
  the ten-second idle limit or are split across it.
- A ledger that's cut short, empty, or replaced while in use, a data folder that's swapped under one
  issuer while a second starts, hard and symbolic links, and other files in the data folder.
- Each of `issue`, `manifest` and `report` piped into the program. Scans with signs, CRs, byte-order
  marks, NULs, too many digits or a 50 MB line, and the lowest and highest numbers.
- 1,000 ranges with a batch of 900,000 scans (7 s), and correcting a range that has a million scattered
  scans (under a second).

Power cuts, and several users sharing a data folder, weren't tried.

## 2027-01-08, a second review, of commit 5ae628a

The code is the same, so the bug and the gaps above still stand. This review looked elsewhere, and found
one small bug. Nothing made a number go out twice, lost a saved scan or made a crash cost more than the
allowance.

### Bug: a command that only reads can fail because an issuer is running

Take the ledger that slow/thousand_trucks.py leaves, with 1,000 shipments of 1,000 cartons. Run a report
at low priority, as a scheduled job might, on the same core as a busy issuer:

    taskset -c 0 cartons -d plant issue acme -n 900000 --bulk > /dev/null &
    for i in $(seq 60); do taskset -c 0 nice -n 19 cartons -d plant report; done

Each run should print the report and exit with 0, however slowly. The ledger is sound, and README.md says
of an issuer that "the other commands work while it runs". But 17 of the 60 exited with 1, saying:

    cartons: "plant/acme/ledger": it has changed since it was read

`scan --check` failed the same way once in 40 runs, beside a line that asked for one number at a time, as
fast as it could. Nothing is changed or lost, and another try can succeed. It never showed at normal
priority, in over 70,000 lookups. A small ledger shows it too, if its reads are slowed while an issuer
with an allowance of 1 runs in bulk:

    strace -f -o /dev/null -e inject=preadv2:delay_exit=30000 cartons -d plant report

### For the owner to decide

These are further gaps that README.md or NOTES.md leave. Each was tried, and could hurt a user.

11. **A number that was never issued is flagged only once.** Scan an unissued 5000 without `--shipment`
    (exit code 3), and its truck's batch then loads it as "scanned before", with exit code 0. If a dock
    is killed between its save and its summary, nobody is warned at all: the same file then exits with
    0, and the ledger calls the number shipped, like any other.
12. **The cartons of a truck that's refused and comes back can't be shipped again.** Once T1 is closed,
    `unload` is refused, and on any other truck they're "already on shipment T1" and stay off its
    manifest. Closing the wrong ID by mistake can't be undone either.
13. **A file that's scanned under the wrong customer uses up that customer's numbers for good.** Two
    customers may have the same numbers. Scanning 1000-1999 as `sol`, who has 1000-2999 and allows 5,
    exits with 3, but withholds all 1,000. Neither `unload` nor `remove` and `add` brings them back.
14. **A line is slower than README.md says when few numbers are left.** With 1,000 shipments and an
    allowance of 50, it promises over 200 numbers a second, and the shipments ticket asked for 100. A line
    got about 300 with a million numbers left, 62 to 76 over the last 1,000, and 16 over the last 200.
    That follows from holding a block to a twentieth of what's left.
15. **Lowering the allowance can mean pausing the line.** On that ledger, five cartons a second
    keep a block of 50 reserved, and all 14 tries at `--allowance 10` were refused.
16. **A dock that's suspended in the middle of its save stops the line.** The issuer waited, and logged why.
    A SIGTERM then took 30 s to end it, and counted as a crash.
17. **Scans that are typed or piped in are only refused once they've all been made,** and are then gone.
    `scan acmee` reads to the end of its input before it says that there's no such customer.
18. **The whole report leaves out a customer whose ledger has been deleted,** and exits with 0, though that
    customer's folder is still there.

### What else was tried

- About 3,000 single faults, each at one system call of `issue`, `scan`, `unload`, `close`, `remove`,
  `customer` or `report`: a kill, a stop signal, an I/O error, a full disk, no permission or no locks. Each
  change was saved whole or not at all, and exit code 0 always meant that it was saved. If the folder's
  sync fails, the change is there and the exit code is 1, as in gap 9.
- Twelve docks, an issuer and a reader at once for 100 s, with 16,000 docks killed among 40,000, and the
  issuer killed over and over. No accepted batch was lost, and none was saved in part.
- Ledgers written by four earlier releases, each with a killed issuer's block. Their reports stayed the
  same, and issuing went on from the right number.
- Each bit of a ledger flipped, and bytes added to its end. All were refused.
- Odd command lines: numbers with commas, signs, exponents or other digits, repeated options, an option
  with its value missing, and customers named `help` or `-x`.
- Scans from a named pipe, a terminal that hangs up, a file whose name isn't UTF-8, and in UTF-16.
- 3,000 ranges (800 numbers a second), docks beside a line at full speed (under half a second a batch), and
  an issuer through 45,000 saves, whose memory and open files didn't grow.

Power cuts and running as several users still weren't tried. A trace shows a save syncing its file, renaming
it and syncing the folder before a number is written, and a save keeps the ledger's owner, group and mode.
