# cartons

Issues carton numbers from the ranges that customers supply, and never the same one twice, even
after a kill or a power cut. It runs on Linux, with its data on a local disk.

Build it with `stet build -o tmp/cartons`, and put that file on your PATH.

    $ cartons -d plant customer acme --allowance 50
    $ cartons -d plant add acme 1000 9999
    $ cartons -d plant issue acme -n 3
    1000
    1001
    1002
    $ printf '1000\n1001\n' | cartons -d plant scan acme
    2 scans
      2 shipped
    $ cartons -d plant report --numbers
    acme: allowance 50 per crash
      range 1000-9999: 2 shipped, 1 issued, 0 doubtful, 8997 untouched
        shipped   1000-1001
        issued    1002
        untouched 1003-9999

Without `-n`, `issue` keeps running, and answers each line of input with a number. Use that form for
a packing line. The other commands work while it runs.

A number counts as issued once it's written, even if it's still waiting in a pipe, since the program
can't know what its reader has used. So `issue -n K` is refused if K is more than the customer's
allowance. A run that's accepted takes at most K untouched numbers, written or reserved, however it
ends.

To print a longer run ahead at your own risk, add `--bulk`. **With `--bulk`, or a line that sends
requests ahead of its need, numbers that were written and never used are outside the allowance's
promise.** What's reserved and unwritten always stays within the allowance.

The exit code is 1 for a refusal or a failure, 2 for a wrong command line, and 3 if scans were
recorded but some were unreadable, repeated in their batch, never issued, or outside the customer's
ranges. A repeat may be two cartons with one label.

## How it works

The issuer saves a block of numbers to the disk, and then hands them out from memory. It times the
packing and the saving, and sizes the next block so that saving takes about 1% of the time. A block
has at least one number. Beyond that, it's never more than the customer's allowance, a twentieth of
the untouched numbers, twice the last block, or what's left of the count after `-n`. It stops below
any number that the dock has already scanned, and the issuer leaves it early if one is scanned
further on in it. So each run of scanned numbers that were never issued may cost a save.

At the end of its input, at SIGINT, SIGTERM or SIGHUP, or after ten idle seconds, it gives back the
rest of its block. After a kill, the next issuer abandons the whole block (`issue acme -n 0` does
just that). A block goes out in order, so a scan of one of its numbers shows that those below it
were issued too. Those above the highest scan stay doubtful, and are never reused.

| Category | Its numbers were |
|-|-|
| shipped | scanned at the dock |
| issued | handed out, but not scanned |
| doubtful | perhaps handed out: they're in an abandoned block, or one that's still reserved |
| untouched | never handed out, and can still be |

Each customer has one file, such as plant/acme/ledger, which is refused if it's damaged. Guarding it
is the plant's job. **Don't issue from an old copy of it, and don't delete it.** A backup or a copy on
a second machine doesn't know what has gone out since, and nor does the new ledger of a customer
that's registered again, so either would repeat numbers. If you have to use one, first use up every
number that may have gone out, by `issue -n K --bulk`, and throw those away.

## What's proved

**Of every history.** src/history.stet runs the real ledger and block code through any series of
reservations, clean stops, crashes, failed writes, scans, new ranges and changes of allowance.

- No number goes out twice. Each is the customer's, and was reserved before it went out.
- No number goes out after it's been recorded as scanned.
- Only a crash or a failed write wastes numbers, and each wastes no more than the allowance then.
- In the report, the shipped numbers are just the scanned ones, an untouched one never went out, and
  a doubtful one is still reserved or was left by a crash or a failed write.
- An issued one did go out. This alone depends on the dock: it's proved only as long as nobody has
  scanned a number in a reserved or abandoned block that its issuer hadn't handed out.

**Of the program itself.**

- No command's save makes a spent number usable again or forgets a scan. Only the issuer opens or
  ends a reservation, and registering a customer never replaces a ledger.
- A ledger's allowance is the one that it was last given, and its numbers are just those of the
  ranges that were added.
- A saved ledger's bytes read back as the same ledger.
- The issuer takes its lock and abandons any open block before it starts. It prints a number only
  from a block that's in its latest save, after that save has succeeded, and moves past each number
  that it writes, even in part.
- A run with `-n K` writes at most K numbers, and each block that it reserves has at most K less
  those already written. Without `--bulk`, it changes no ledger and writes no number unless K is
  within the allowance that it read at its start.
- Each time a number is asked for, the issuer checks that its copy of the ledger is current or reads
  it again. It prints no number while this copy has a scan of it, or of a later one in its block,
  and it passes no number in a block without writing it.
- A running issuer takes no copy that has lost a spent number or a scan since the one before it.
- A new block has only numbers that the customer supplied, and that aren't spent or scanned. The
  ledger says that none are left only when all of them are spent or scanned.
- Abandoning a block puts just that block in doubt. Giving one back does that only to numbers that
  the issuer passed without a whole write, and frees just those that it hadn't reached.
- Recording a batch that has one of the customer's numbers twice never gives the exit code 0. Reading
  its lines as numbers, and the summary's counts, are only tested.
- The pieces that a range is divided into cover it with no gap or overlap, and the four totals add
  up to the range's size.

## Where the proofs stop

- A history assumes one issuer at a time, and saves that take turns, are all or nothing, and last.
  Those come from locks and syncs, which are only tested. It also assumes that nobody puts back an
  old ledger.
- A history takes each number that was written whole as used, so its waste leaves out lost output.
- That the commands take just the steps of a history is tested, by comparing the two in
  src/history.tests.
- A scan that's recorded after the issuer has looked at the ledger doesn't stop that one number,
  even if its write is waiting on a full pipe. A history counts it as coming after the write.
- That the issuer can tell its copy is out of date, from the file's identity, is only tested.
- The proofs don't rule out a panic. One counts as a crash, and so does a save that fails.

## What's only tested

- Locks, syncs and signals. Simulated runs have kills, power cuts and failing disks, including at
  the step from one range to the next and while scans are being recorded. The scripts in test/ kill
  real issuers and docks. Power cuts are only simulated.
- That each request gets a number, that a count within the allowance is accepted and written in full,
  that blocks follow the packing speed and what's left, and that a running issuer stops if an old
  ledger has lost its reservation, or after a write that failed.
- The text of commands, scans and reports, and that `main` passes on the options and the exit code.

A ledger's checksum and its consistency are checked each time it's read.
