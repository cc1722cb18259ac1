# cartons

A plant labels its cartons with numbers from ranges that its customers supply, and a duplicate gets a
shipment refused. `cartons` hands out those numbers, and never the same one twice, even after a kill or
a power cut. It also records the dock's scans, and accounts for every number.

It runs on Linux, with its data on a local disk. Build it with `stet build -o tmp/cartons`, and put that
file on your PATH. The examples below run in order, from an empty folder.

## Issuing numbers

The *issuer* is the command that hands out numbers. It reserves a *block* of them on the disk, and then
hands them out from memory. After a crash, nobody knows how much of the block went out, so the next
issuer abandons all of it. A customer's *allowance* is how many numbers one crash may waste in that way.

Register a customer with its allowance, and add a range. All that's known about the customer is kept in
one file, its *ledger*, which here is plant/acme/ledger.

    $ cartons -d plant customer acme --allowance 50
    $ cartons -d plant add acme 1000 9999

A packing line keeps `issue` running, and sends it a line of input for each carton. Each line gets a
number, whatever it says. The other commands work while the issuer runs.

    $ printf 'small\nlarge\n' | cartons -d plant issue acme
    1000
    1001

With `-n`, it prints that many numbers and reads no input.

    $ cartons -d plant issue acme -n 2
    1002
    1003

A number counts as issued once it's written, even if it's still waiting in a pipe. So a count above the
allowance is refused, unless you add `--bulk`. **With `--bulk`, or a line that sends requests ahead of
its need, numbers that were written and never used are outside the allowance's promise.**

## Scanning and reporting

The dock records a *batch* of scans, one number on each line, from a file or from standard input. With
`--shipment`, the cartons also go on that truck, which its first batch creates. The report then puts
each number in one of four categories.

| Category | What it means |
|-|-|
| shipped | The dock has scanned the number. |
| issued | It was handed out, but hasn't been scanned. |
| doubtful | It may have been handed out, as when its block was abandoned or is still reserved. |
| untouched | It was never handed out, and still can be. |

    $ printf '1000\n1001\n' | cartons -d plant scan acme --shipment t1
    2 scans
      2 shipped
    $ cartons -d plant report --numbers
    acme: allowance 50 per crash
      range 1000-9999: 2 shipped, 2 issued, 0 doubtful, 8996 untouched
        shipped   1000-1001
        issued    1002-1003
        untouched 1004-9999

A block goes out in order, so a scan in an abandoned block shows that the numbers below it were issued.
Those above the highest scan stay doubtful, and are never reused.

A carton that's on another shipment stays there. A number that was untouched at its first recorded scan
is *withheld*, which means that it never goes out, and that its later scans are pointed out too. It
still counts as shipped, and joins its shipment.

    $ printf '1001\n1002\n5000\n' | cartons -d plant scan acme --shipment t2
    3 scans
      1 shipped
      1 already on shipment T1: 1001
      1 never issued, and now withheld: 5000
    $ cartons -d plant close acme t1
    $ cartons -d plant trace acme 1002
    1002: shipped, on T2

| Command | What it does |
|-|-|
| `scan NAME [FILE] --check` | It answers as recording would, and changes nothing. |
| `unload NAME ID [FILE]` | It takes all of these cartons off, or none. They stay shipped, and may join any open shipment. |
| `close NAME ID` | It seals a shipment for good, when its truck leaves. |
| `shipments NAME` | It lists the shipments, oldest first. |
| `manifest NAME ID` | It prints a shipment's numbers, lowest first. |
| `trace NAME NUMBER` | It prints a number's category and shipment. |

The exit code is 1 for a refusal or a failure, and 2 for a wrong command line. It's 3 if scans were
recorded but some were unreadable, repeated in their batch, already on another shipment, withheld, or
outside the customer's ranges. A repeat may be two cartons with one label.

## Correcting a mistyped range

Say that the customer's letter gave 2000 to 2999, and you typed a 9 too many. Remove the wrong range by
its two ends, exactly as the report shows them, and then add the right one.

    $ cartons -d plant customer sol --allowance 50
    $ cartons -d plant add sol 2000 29999
    $ cartons -d plant remove sol 2000 29999
    $ cartons -d plant add sol 2000 2999

What went out of the wrong range keeps its category, and never goes out again. A running issuer carries
on. **If no other range has numbers left, run `remove` and `add` between two cartons,** since an
issuer that's asked for a number when there's none exits with 1.

The report counts used numbers that no range has any more on a last line, "outside the ranges". If that
line is still there after the correction, cartons may have numbers that the customer never gave you.

## Warnings and limits

**Guarding the ledger is the plant's job.** A damaged one is refused, but an old one looks sound.

- **Don't issue from an old copy of a ledger, and don't delete one.** A backup, a copy on a second
  machine or a customer that's registered again doesn't know what has gone out, and would repeat numbers.
- If you have to use such a ledger, **first redo the later additions and removals of ranges, or numbers
  can repeat.** Then use up every number that may have gone out, by `issue -n K --bulk`, and throw those
  away. The later shipments are lost too.
- The whole report skips a customer whose ledger was deleted, and doesn't say so.
- Stop any running issuer before you upgrade, since an earlier release calls a ledger damaged once this
  one has saved it.

**A scan can't be undone, and not every wrong one is caught.**

- **Scans without `--shipment` aren't guarded against duplicates between trucks.** They put a number on
  no shipment, and one that's on a shipment already is only "scanned before".
- A scan file that's cut short can load the wrong number, since part of a number is a number too.
- A file that's scanned under the wrong customer can use up that customer's numbers.
- Exit code 1 can follow a save whose summary couldn't be printed, so it doesn't always mean that
  nothing changed.
- A closed shipment's cartons can never join another, even if its truck comes back.
- A number that's first scanned inside a block that an issuer holds is never listed as withheld, even
  once the issuer skips it.
- **Earlier releases didn't record which numbers were withheld.** Their scans are withheld if the line
  hadn't passed the number when you upgraded. Otherwise they're usually only "scanned before".

**A large ledger is slower.** These figures are for 1,000 shipments of 1,000 scattered cartons, the
size that slow/thousand_trucks.py tries. A truck's batch or a lookup takes about a fifth of a second.

- A line with an allowance of 50 gets over 200 numbers a second, but **not near the end of its numbers,**
  where blocks shrink. One trial got 820 a second with plenty left, and 58 over the last 200.
- The line and the docks take turns to save. Three docks that never paused left the line 70 a second.
- Each run of withheld numbers ahead of the line may cost it a save.
- A command that only reads waits for nobody. One that saves waits for its turn, and if it's very slow,
  that may be until the issuer pauses.

NOTES.md has the finer rules.

## What's proved

These rules are proved for every *history*, which is any series of reservations, stops, crashes, failed
writes, scans, and changes to shipments, ranges or the allowance. src/history.stet takes the real ledger
code through them.

- No number goes out twice, even if its range is removed and added again. Each was reserved first, is in
  one of the customer's ranges when it goes out, and hasn't been recorded as scanned.
- Only a crash or a failed write wastes numbers, and each wastes no more than the allowance at the time.
- In the report, the shipped numbers are just the scanned ones, an untouched one never went out, and a
  doubtful one is still reserved or was left by a crash or a failed write. An issued one did go out,
  unless the dock has ever scanned a number in a reserved or abandoned block that hadn't been handed out.
- A withheld number has been scanned, and never goes out.
- No number is on two shipments, each that's on one is shipped, and a closed shipment never changes.
- Adding or removing a range changes no number's category.

These are proved of the ledger and the commands.

- No command frees a number that's saved as handed out or abandoned, or forgets a scan. A scan withholds
  just the numbers that it finds untouched, and they stay withheld. A saved ledger reads back the same.
- A removal is accepted just when it names one whole range, and leaves the others as they were.
- The report's categories divide a range with no gap or overlap. Each shipped, issued or doubtful number
  is in just one range, or else once outside them.
- The issuer takes its lock and abandons any reserved block before it starts, and prints a number only
  after it has saved that number's block. The ledger runs out only when no untouched number is left.
- A run with `-n K` writes at most K numbers, and never reserves more than it has left to write. Without
  `--bulk`, it writes and saves nothing if K is more than the allowance at its start.
- Before each number, the issuer rereads the ledger if it finds it changed. It doesn't print a number
  that this shows as scanned or removed, or go on with a ledger that has lost a number that was handed
  out or abandoned, or a scan.
- A batch never exits with 0 if it has an untouched or withheld number, or has one of the customer's
  numbers twice, or is for one shipment and has one of the customer's numbers from another.
- A batch for a shipment loads just those of the customer's numbers in it that no other shipment has. An
  unloading that's accepted has only numbers that were aboard, and takes off just those.
- `scan` and `unload` change the ledger at most once, and `scan --check` never does.

The proofs stop short in these places.

- They assume one issuer at a time, saves that take turns, are all or nothing and last, and that nobody
  deletes a ledger or puts back an old one.
- A number that was written whole counts as used, so the limit on waste leaves out lost output.
- A scan or a removal that's recorded after the issuer has looked at the ledger doesn't stop that one
  number, even if its write is waiting on a full pipe.
- They don't rule out a panic. One counts as a crash, and so does a save that fails.

A ledger's checksum and the consistency of its ranges are checked each time it's read.

## What's only tested

- Locks, syncs and signals work, a change survives a crash whole or not at all, and docks and the line
  can work at once. Simulated runs have kills, power cuts and failing disks. The scripts in test/ kill
  real issuers and docks, but power cuts are only simulated.
- The command line and the scans are read correctly, the exit code is passed on, and what's printed from
  a ledger is right: the report's lines, `trace`, and a summary's counts and lists.
- Each command makes the change that you asked for, saves it, and takes no step that a history lacks.
  The tests compare the commands with a history, and with plain models.
- The right batches and unloadings are refused, without waiting if they can be, and a refusal changes
  nothing. `--check` answers as recording would. A scan outside the ranges gives exit code 3, even if
  it's on another shipment.
- Each request gets a number, an allowed count is written in full, ranges are used in order, and blocks
  follow the packing speed and what's left.
- The issuer notices every change to the ledger's file, and carries on through a removal. It stops after
  a failed write, or when an old ledger has lost its reservation.
- The right ones of an earlier release's scans are withheld.
- A slow command still answers while an issuer saves.
