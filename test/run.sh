#!/bin/sh
# Has the built program propose a plan from the sample sheets.
set -e
sample="$(dirname "$0")/../sample"
"$PROGRAM" propose "$sample/positions.csv" "$sample/inventory.csv" \
  --requirement 10000000 --account F-1 --out plan.json > proposal
grep -q '^Yearly saving' proposal
grep -q '"account": "F-1"' plan.json
