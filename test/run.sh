#!/bin/sh
# Runs each command of the built program, $PROGRAM.
set -eu

cartons() { "$PROGRAM" -d plant "$@"; }

cartons customer acme --allowance 50
cartons add acme 1000 9999
cartons report --numbers > out
diff - out <<END
acme: allowance 50 per crash
  range 1000-9999: 0 shipped, 0 issued, 0 doubtful, 9000 untouched
    untouched 1000-9999
END
