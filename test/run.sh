#!/bin/sh
# Takes a million cartons through the built program, $PROGRAM. Only every other one is scanned, which
# makes the ledger as large as it can be.
set -eu

cartons() { "$PROGRAM" -d plant "$@"; }

cartons customer acme --allowance 5000
cartons add acme 1 2000000
cartons issue acme -n 1000000 --bulk > issued
seq 1000000 | cmp - issued

seq 1 2 1000000 | shuf > scans
cartons scan acme scans
test "$(echo | cartons issue acme)" = 1000001

cartons report > out
diff - out <<END
acme: allowance 5000 per crash
  range 1-2000000: 500000 shipped, 500001 issued, 0 doubtful, 999999 untouched
END

# A batch that has each of those scans twice needs attention.
status=0
cat scans scans | cartons scan acme > summary || status=$?
test "$status" = 3
cut -d: -f1 summary > out
diff - out <<END
1000000 scans
  500000 scanned before
  500000 repeated in this batch
END

# All of those cartons go on one truck. They can't join a second until they're unloaded.
cartons scan acme scans --shipment T1 > /dev/null
status=0
cartons scan acme scans --shipment T2 > summary || status=$?
test "$status" = 3
test "$(cut -d: -f1 summary | tail -n 1)" = "  500000 already on shipment T1"

test "$(cartons unload acme T1 scans)" = "500000 unloaded"
cartons scan acme scans --shipment T2 > /dev/null
cartons manifest acme T2 > out
seq 1 2 1000000 | cmp - out
test -z "$(cartons manifest acme T1)"

# The range was mistyped. The right one starts lower, and ends among the cartons that have shipped.
cartons remove acme 1 2000000
cartons add acme 0 899999
cartons report > out
diff - out <<END
acme: allowance 5000 per crash
  range 0-899999: 450000 shipped, 449999 issued, 0 doubtful, 1 untouched
  outside the ranges: 50000 shipped, 50002 issued, 0 doubtful
END
test "$(cartons trace acme 999999)" = "999999: shipped, on T2, outside the ranges"

cartons add acme 900000 1999999
test "$(cartons issue acme -n 2 | paste -sd,)" = "0,1000002"
test "$(cartons trace acme 999999)" = "999999: shipped, on T2"

# Half a million scattered labels that were never issued are still withheld after a correction.
withholds_all() {
  status=0
  cartons scan acme wrong > summary || status=$?
  test "$status" = 3
  test "$(cut -d: -f1 summary | tail -n 1)" = "  500000 never issued, and now withheld"
}

cartons add acme 2000000 2999999
seq 2000000 2 2999999 | shuf > wrong
withholds_all
cartons remove acme 2000000 2999999
cartons add acme 2000000 3999999
withholds_all
