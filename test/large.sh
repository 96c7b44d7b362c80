#!/bin/sh
# Runs the built program on the most supporters that a plan allows, and on the busiest calendar with
# the largest amounts. The answers are worked out by hand.
set -eu
. "$(dirname "$0")/large_plans.sh"

write_plan 10000000 12
"$PROGRAM" --csv plan.json > out
expect_text 'Asking,10,12,20000000000000.00,10000000.00,19999990000000.00,10000000,0,0,10000000,0,0,0,0'
with_thanks > thanks.json
"$PROGRAM" --csv thanks.json > out
expect_text 'Asking,10,12,20000000000000.00,15000000.00,19999985000000.00,20000000,0,0,10000000,0,0,0,0'

# 31 appeals a month are 372 a year, of which the cap lets 366 through.
months=$(for _ in $(seq 31); do seq 12; done | paste -sd, -)
write_plan 1000 "$months"
"$PROGRAM" plan.json > out
expect_text '"Asking" wins by 3,659,996,340,000.00.'
expect_text '"Asking" is dependable'

# Thanking each gift takes half of those 366 places.
with_thanks > thanks.json
"$PROGRAM" thanks.json > out
expect_text '"Asking" wins by 1,829,997,255,000.00.'

# One such person's lead owes nothing to chance either.
write_plan 1 "$months"
"$PROGRAM" plan.json > out
expect_text '"Asking" wins by 3,659,996,340.00.'
expect_text '"Asking" is dependable'
