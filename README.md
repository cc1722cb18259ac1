# cartons

Issues carton numbers from the ranges that customers supply, and never the same one twice, even
after a kill or a power cut. It runs on Linux, with its data on a local disk.

Build it with `stet build -o tmp/cartons`, and put that file on your PATH.

    $ cartons -d plant customer acme --allowance 50
    $ cartons -d plant add acme 1000 9999
    $ cartons -d plant issue acme -n 3
    1000
    1001
    1002
    $ printf '1000\n1001\n' | cartons -d plant scan acme
    2 scans
      2 shipped
    $ cartons -d plant report --numbers
    acme: allowance 50 per crash
      range 1000-9999: 2 shipped, 1 issued, 0 doubtful, 8997 untouched
        shipped   1000-1001
        issued    1002
        untouched 1003-9999

Without `-n`, `issue` keeps running, and answers each line of input with a number. Use that form for
a packing line. The other commands work while it runs.

A number counts as issued once it's written, even if it's still waiting in a pipe, since the program
can't know what its reader has used. So `issue -n K` is refused if K is more than the customer's
allowance. A run that's accepted takes at most K untouched numbers, written or reserved, however it
ends.

To print a longer run ahead at your own risk, add `--bulk`. **With `--bulk`, or a line that sends
requests ahead of its need, numbers that were written and never used are outside the allowance's
promise.** What's reserved and unwritten always stays within the allowance.

The exit code is 1 for a refusal or a failure, 2 for a wrong command line, and 3 if scans were
recorded but some were unreadable, repeated in their batch, already on another shipment, never
issued, or outside the customer's ranges. A repeat may be two cartons with one label.

A number that was untouched at its first recorded scan is "never issued, and now withheld" each time
that it's scanned, with exit code 3. It still counts as shipped, and still joins its shipment.
**Earlier releases didn't record this.** Their scans are flagged if the line hadn't yet passed the
number when you upgraded. If it had, the ledger usually can't tell, and the number is "scanned before".

## Correcting a mistyped range

Say that you typed `add acme 1000 99999`, and the customer's letter said 1000 to 9999. Remove the
wrong range by its two ends, exactly as the report shows them, and then add the right one.

    $ cartons -d plant remove acme 1000 99999
    $ cartons -d plant add acme 1000 9999

The right range is used after the customer's others, like any new one. The ledger remembers what went
out of the wrong one, so those numbers are still shipped, issued or doubtful, and never go out again.

A running issuer carries on, and takes no more numbers from the removed range. **If no other range has
numbers left, run both commands between two cartons,** since an issuer that's asked for a number when
there's none exits with 1.

A removed range leaves the report, and `scan` treats its numbers as outside the ranges. But those that
were used stay in sight, and a scanned one stays on its truck. Until a range has them again, the report
counts them on a last line, such as `outside the ranges: 1 shipped, 2 issued, 0 doubtful`, and
`--numbers` lists them. `trace` answers for them too, as in `1001: shipped, on T1, outside the ranges`.
If that line is still there after the correction, cartons may have numbers that the customer never
gave you.

## Shipments

Give each truck an ID, and scan its cartons with `--shipment`. The first batch creates the shipment,
and later ones add to it. A number that's on another shipment stays there, and the rest are loaded.

    $ printf '1000\n1001\n' | cartons -d plant scan acme --shipment t1
    2 scans
      2 scanned before: 1000-1001
    $ printf '1001\n1002\n' | cartons -d plant scan acme --shipment t2
    2 scans
      1 shipped
      1 already on shipment T1: 1001
    $ cartons -d plant close acme t1
    $ cartons -d plant shipments acme
    T1: 2 cartons, closed
    T2: 1 carton, open

**Scans without `--shipment` aren't guarded against duplicates between trucks.** They put a number on
no shipment, and one that's on a shipment already is only "scanned before".

| Command | What it does |
|-|-|
| `scan NAME [FILE] --check` | says what recording would, with or without `--shipment`, and changes nothing |
| `unload NAME ID [FILE]` | takes all of these cartons off, or none. They stay shipped, and may join any open shipment |
| `close NAME ID` | seals a shipment for good, when its truck leaves |
| `shipments NAME` | lists the shipments, oldest first |
| `manifest NAME ID` | prints a shipment's numbers, lowest first |
| `trace NAME NUMBER` | prints a number's category and shipment, as in `1002: shipped, on T2` |

`scan` and `unload` refuse an unknown customer or a closed shipment at once, without waiting for input,
and so does `unload` an unknown shipment. One that's closed while they wait is refused at the end.

An ID has 1 to 40 ASCII letters, digits and hyphens, and doesn't begin with a hyphen. Case doesn't
matter.

With 1,000 shipments of 1,000 scattered cartons, a truck's batch or a lookup takes about a fifth of a
second, and a line with an allowance of 50 gets over 200 numbers a second. The line and the docks take
turns to save, so docks that record batches with no pause between them slow it down. Three of those
left it 70 a second. slow/thousand_trucks.py times this size, with docks that pause.

A command that only reads waits for nobody, and answers from one saved state however slowly it runs. One
that saves waits for its turn, and if it's very slow, that may be until the issuer pauses.

## How it works

The issuer saves a block of numbers to the disk, and then hands them out from memory. It times the
packing and the saving, and sizes the next block so that saving takes about 1% of the time. A block
has at least one number. Beyond that, it's never more than the customer's allowance, a twentieth of
the untouched numbers, twice the last block, or what's left of the count after `-n`. It stops below
any number that the dock has already scanned, and the issuer leaves it early if one is scanned
further on in it. So each run of scanned numbers that were never issued may cost a save.

At the end of its input, at SIGINT, SIGTERM or SIGHUP, or after ten idle seconds, it gives back the
rest of its block. After a kill, the next issuer abandons the whole block (`issue acme -n 0` does
just that). A block goes out in order, so a scan of one of its numbers shows that those below it
were issued too. Those above the highest scan stay doubtful, and are never reused.

| Category | Its numbers were |
|-|-|
| shipped | scanned at the dock |
| issued | handed out, but not scanned |
| doubtful | perhaps handed out: they're in an abandoned block, or one that's still reserved |
| untouched | never handed out, and can still be |

Each customer has one file, such as plant/acme/ledger, which is refused if it's damaged. Guarding it
is the plant's job. **Don't issue from an old copy of it, and don't delete it.** A backup or a copy on
a second machine doesn't know what has gone out since, and nor does the new ledger of a customer
that's registered again, so either would repeat numbers. If you have to use one, first use up every
number that may have gone out, by `issue -n K --bulk`, and throw those away. Such a ledger
has lost the later shipments and removals too. An earlier release calls a ledger damaged once this
one has saved it, so stop any running issuer before you upgrade.

## What's proved

Here a number is *spent* once the ledger has it down as handed out or abandoned. The next section gives
the gaps that these rules share.

**Of every history.** A history is any series of reservations, clean stops, crashes, failed writes,
scans, loadings, unloadings, closings, new and removed ranges, and changes of allowance.
src/history.stet runs the real ledger and block code through them.

- No number goes out twice, even if its range is removed and added again. Each is in one of the
  customer's ranges when it goes out, and was reserved before that.
- No number goes out after it's been recorded as scanned.
- Only a crash or a failed write wastes numbers, and each wastes no more than the allowance at the time.
- In the report, the shipped numbers are just the scanned ones, an untouched one never went out, and
  a doubtful one is still reserved or was left by a crash or a failed write.
- A number that the report calls issued did go out, unless the dock has ever scanned a number in a
  reserved or abandoned block that hadn't been handed out.
- A number that the ledger has flagged as never issued has been scanned, and never goes out.
- No number is on two shipments, and each that's on one is shipped in the report.
- A closed shipment never changes.
- Adding or removing a range changes no number's category.

**Of the ledger and the report.**

- No command makes a spent number usable again or forgets a scan. Only the issuer opens or ends a
  reservation, and registering a customer never replaces a ledger.
- A scan that finds a number untouched flags it in the ledger as never issued. No command flags any
  other number, or takes a flag away.
- A ledger's allowance is the last one that it accepted, and it supplies just the numbers of the ranges
  that were added and haven't been removed.
- A removal is accepted if it names one whole range that's still there, and refused otherwise. It leaves
  the other ranges as they were and in their order, and a running issuer doesn't mistake the result for
  an old ledger.
- A saved ledger reads back as the same ledger.
- The report divides a range with no gap or overlap, and the four totals add up to the range's size.
- The numbers that the report has outside the ranges are just the shipped, issued and doubtful ones that
  no range has. So a number in those categories is in just one range, or else once outside them.

**Of the issuer.**

- It takes its lock, and abandons any block that's still reserved, before it starts.
- It prints a number only after it has saved that number's block. It moves past each number that it
  writes, even in part, and past no other in the block.
- A run with `-n K` writes at most K numbers, and never reserves more than it has left to write.
  Without `--bulk`, it writes and saves nothing if K is more than the allowance at its start.
- Before each number, it checks whether the ledger has changed, and if so reads it again. It doesn't print
  the number if that shows its range as removed, or a scan of it or of a later one in its block.
- It doesn't go on with a ledger that has lost a spent number or a scan since it last read it.
- A new block has only numbers that the customer supplied, and that aren't spent or scanned. The
  ledger says that none are left only when all of them are spent or scanned.
- Abandoning a block puts just that block in doubt. Giving one back frees the numbers that the issuer
  hadn't reached, and puts in doubt only those whose write failed.

**Of the dock.**

- A batch that has one of the customer's numbers twice never exits with 0.
- Nor does one that has an untouched number, or one that the ledger has flagged as never issued.
- A batch for one shipment that has a number from another never exits with 0. This is proved while the
  number is in the customer's ranges. One that a removal has left outside them gives exit code 3, like
  any scan outside the ranges, but that's only tested.
- No command changes a closed shipment, puts a number on a second shipment, or leaves one on a
  shipment without its scan.
- A batch for a shipment marks each of the customer's numbers in it as scanned, and loads just those
  that no other shipment has.
- An unloading that's accepted has only numbers that were aboard, and takes off just those.
- `scan` and `unload` change the ledger at most once, and `scan --check` never does.

## Where the proofs stop

- The proofs are about numbers that have been read, and answers that have yet to be printed. Reading
  the command line and the scans is only tested. So is what's printed from a ledger, including which
  ranges the report lists, and the counts and lists in a batch's summary.
- That each command makes the change that you asked for, saves it, and takes no step that a history
  lacks is only tested. src/history.tests compares the commands with a history. Which batches and
  unloadings are refused is only tested too.
- A history assumes one issuer at a time, and saves that take turns, are all or nothing, and last.
  Those come from locks and syncs, which are only tested. It also assumes that nobody deletes a ledger
  or puts back an old one.
- A number that was written whole counts as used, so the limit on waste leaves out lost output.
- A scan or a removal that's recorded after the issuer has looked at the ledger doesn't stop that one
  number, even if its write is waiting on a full pipe. A history counts it as coming after the write.
- That the issuer's check notices every change to the ledger's file is only tested.
- The proofs don't rule out a panic. One counts as a crash, and so does a save that fails.

## What's only tested

- Locks, syncs and signals. Simulated runs have kills, power cuts and failing disks, including at
  the step from one range to the next and while scans are being recorded. The scripts in test/ kill
  real issuers and docks. Power cuts are only simulated.
- That each request gets a number, that a count within the allowance is accepted and written in full,
  that blocks follow the packing speed and what's left, and that a running issuer stops if an old
  ledger has lost its reservation, or after a write that failed.
- That a batch's scans and its loading, or an unloading, survive a crash whole or not at all, that
  docks can work at once, that a refusal changes nothing, and that `--check` answers as recording
  would. src/shipments_model.tests compares the shipment commands' output with a plain model's.
- That a summary counts each scan exactly once, what `trace` answers, and that a refusal that needs no
  scans doesn't wait for them.
- Which of an earlier release's scans are flagged as never issued.
- That a command that runs slowly still answers while an issuer saves. test/slow_readers.py tries that.
- That a removal survives a crash whole or not at all, that the line carries on through one, and that
  ranges are used in the order they were added.
- That `main` passes on the options and the exit code.

A ledger's checksum and the consistency of its ranges are checked each time it's read.
