#!/bin/sh
# Runs the built program with --mix and --group on the most supporters that a plan allows, and on very
# many groups. The answers are worked out by hand.
set -eu
. "$(dirname "$0")/large_plans.sh"

# Ten of the ten million never give, so the mix saves their ten appeals each December.
write_plan 9999990 12 '{
  "name": "Never", "supporters": 10, "starts_as": "lapsed", "gift": 0, "monthly_gift": 0,
  "response": 0, "lapsed_response": 0, "monthly_response": 0, "opt_out": 0, "fatigue": 0
}, '
"$PROGRAM" --mix --csv plan.json > out
expect_text 'Asking,10,12,19999980000000.00,10000000.00,19999970000000.00,10000000,0,0,9999990,0,10,0,0'
expect_text 'Best mix,10,12,19999980000000.00,9999990.00,19999970000010.00,9999990,0,0,9999990,0,10,0,0'
"$PROGRAM" --group All --csv plan.json > out
expect_text 'Asking,10,12,19999980000000.00,9999990.00,19999970000010.00,9999990,0,0,9999990,0,0,0,0'

# Each of 10,000 groups of one is rerun. None can give, so the mix stops asking them all.
singles=$(seq 10000 | sed 's/.*/{ "name": "&", "supporters": 1, "gift": 0, "monthly_gift": 0,\
  "response": 0, "lapsed_response": 0, "monthly_response": 0, "opt_out": 0, "fatigue": 0.5 },/')
write_plan 1000 12 "$singles"
"$PROGRAM" --mix plan.json > out
expect_text '"Best mix" wins by 100,000.00.'
expect_text 'It was chosen on these same people'
