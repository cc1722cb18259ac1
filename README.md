# cartons

Issues carton numbers from the ranges that customers supply, and never the same one twice, even
after a kill or a power cut. It runs on Linux, with its data on a local disk.

Build it with `stet build -o tmp/cartons`, and put that file on your PATH.

    $ cartons -d plant customer acme --allowance 50
    $ cartons -d plant add acme 1000 9999
    $ cartons -d plant issue acme -n 3
    1000
    1001
    1002
    $ printf '1000\n1001\n' | cartons -d plant scan acme
    2 scans
      2 shipped
    $ cartons -d plant report --numbers
    acme: allowance 50 per crash
      range 1000-9999: 2 shipped, 1 issued, 0 doubtful, 8997 untouched
        shipped   1000-1001
        issued    1002
        untouched 1003-9999

Without `-n`, `issue` keeps running, and answers each line of input with a number. Use that form for
a packing line: a number counts as issued once it's written, even if it's still waiting in a pipe.
The other commands work while it runs.

The exit code is 1 for a refusal or a failure, 2 for a wrong command line, and 3 if scans were
recorded but some were unreadable, never issued, or outside the customer's ranges.

## How it works

The issuer saves a block of numbers to the disk, and then hands them out from memory. It times the
packing and the saving, and sizes the next block so that saving takes about 1% of the time. A block
has at least one number. Beyond that, it's never more than the customer's allowance, a twentieth of
what's left, or twice the last block. It stops below any number that the dock has already scanned.

At the end of its input, at SIGINT, SIGTERM or SIGHUP, or after ten idle seconds, it gives back the
rest of its block. After a kill, the next issuer abandons the whole block (`issue acme -n 0` does
just that). A block goes out in order, so a scan of one of its numbers shows that those below it
were issued too. Those above the highest scan stay doubtful, and are never reused.

| Category | Its numbers were |
|-|-|
| shipped | scanned at the dock |
| issued | handed out, but not scanned |
| doubtful | perhaps handed out: they're in an abandoned block, or one that's still reserved |
| untouched | never handed out, and can still be |

Each customer has one file, such as plant/acme/ledger, which is refused if it's damaged. **Don't
issue from an old copy of it.** If you have to restore one, first use up every number that may have
gone out since, by `issue -n`, and throw those away.

## What's proved

- No change to a ledger makes a spent number usable again or forgets a scan, and scans free nothing.
- A new block has only numbers that the customer supplied and that aren't spent. Giving a block back
  spends all that the issuer had moved past, and abandoning it spends all of it.
- The issuer gets new numbers only after a save has succeeded. It moves past each number that it
  writes, even in part, and a block never moves back.
- A ledger never has more reserved than the allowance, and abandoning spends no more than that.
- The pieces that a range is divided into cover it with no gap or overlap, every number is in the
  category that the ledger implies, and the four totals add up to the range's size.

## What's only tested

- That those steps join up across runs: locks, syncs, signals, and recovery at startup. Simulated
  runs have kills, power cuts, failing disks and commands at once, and test/kills.py has real kills.
- That scanned numbers are skipped, that blocks follow the packing speed, and the text that's read
  and printed.

A ledger's checksum and its consistency are checked each time it's read.
