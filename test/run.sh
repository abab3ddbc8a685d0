#!/bin/sh
# Runs the built program, $PROGRAM, on the example. It starts in an empty folder.
set -eu
examples=$(dirname "$0")/../examples

"$PROGRAM" "$examples/contract.txt" "$examples/owner.txt" "$examples/customer.txt" > report
diff "$examples/report.txt" report

"$PROGRAM" "$examples/contract.txt" "$examples/owner.txt" "$examples/customer.txt" \
  --settle "$examples/settlement.txt" > report
diff "$examples/settled.txt" report

"$PROGRAM" --help | grep -q 'CONTRACT OWNER CUSTOMER'
