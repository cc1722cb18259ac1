#!/bin/sh
# Takes a million cartons through the built program, $PROGRAM. Only every other one is scanned, which
# makes the ledger as large as it can be.
set -eu

cartons() { "$PROGRAM" -d plant "$@"; }

cartons customer acme --allowance 5000
cartons add acme 1 2000000
cartons issue acme -n 1000000 --bulk > issued
seq 1000000 | cmp - issued

seq 1 2 1000000 | shuf > scans
cartons scan acme scans
test "$(echo | cartons issue acme)" = 1000001

cartons report > out
diff - out <<END
acme: allowance 5000 per crash
  range 1-2000000: 500000 shipped, 500001 issued, 0 doubtful, 999999 untouched
END

# A batch that has each of those scans twice needs attention.
status=0
cat scans scans | cartons scan acme > summary || status=$?
test "$status" = 3
cut -d: -f1 summary > out
diff - out <<END
1000000 scans
  500000 scanned before
  500000 repeated in this batch
END
