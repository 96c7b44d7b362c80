#!/bin/sh
# Runs the built program on the most supporters that a plan allows, and on the busiest calendar with
# the largest amounts. The answers are worked out by hand.
set -eu

# Writes a plan in which everyone gives monthly and answers every appeal. Their fatigue isn't 0, so
# a calendar can be dependable, but it's too small to change any answer.
write_plan() {
  supporters=$1
  months=$2
  earlier_group=${3:-}
  cat > plan.json <<PLAN
{
  "yearly_cap": 366,
  "fatigue_tests": [200],
  "costs": { "appeal": 1, "monthly_ask": 0, "thank_you": 0.5, "payment_reminder": 0 },
  "assumptions": { "spread": 0, "cancel": 0, "payment_failure": 0 },
  "groups": [$earlier_group{
    "name": "All", "supporters": $supporters, "starts_as": "monthly",
    "gift": 1000000, "monthly_gift": 1000000,
    "response": 1, "lapsed_response": 0, "monthly_response": 0, "opt_out": 0, "fatigue": 1e-300
  }],
  "calendars": [
    { "name": "Silent", "mailings": [] },
    { "name": "Asking", "mailings": [{ "send": "appeal", "months": [$months] }] }
  ]
}
PLAN
}

with_thanks() { sed 's/"name": "Asking",/& "thank_gifts": true,/' plan.json; }

expect_text() {
  grep -qF -- "$1" out || { echo "expected '$1', but got: $(tail -n 20 out)"; exit 1; }
}

write_plan 10000000 12
"$PROGRAM" --csv plan.json > out
expect_text 'Asking,10,12,20000000000000.00,10000000.00,19999990000000.00,10000000,0,0,10000000,0,0,0,0'
with_thanks > thanks.json
"$PROGRAM" --csv thanks.json > out
expect_text 'Asking,10,12,20000000000000.00,15000000.00,19999985000000.00,20000000,0,0,10000000,0,0,0,0'

# Ten of them are now people who never give, so the mix saves their ten appeals each December.
write_plan 9999990 12 '{
  "name": "Never", "supporters": 10, "starts_as": "lapsed", "gift": 0, "monthly_gift": 0,
  "response": 0, "lapsed_response": 0, "monthly_response": 0, "opt_out": 0, "fatigue": 0
}, '
"$PROGRAM" --mix --csv plan.json > out
expect_text 'Asking,10,12,19999980000000.00,10000000.00,19999970000000.00,10000000,0,0,9999990,0,10,0,0'
expect_text 'Best mix,10,12,19999980000000.00,9999990.00,19999970000010.00,9999990,0,0,9999990,0,10,0,0'
"$PROGRAM" --group All --csv plan.json > out
expect_text 'Asking,10,12,19999980000000.00,9999990.00,19999970000010.00,9999990,0,0,9999990,0,0,0,0'

# 31 appeals a month are 372 a year, of which the cap lets 366 through.
months=$(for _ in $(seq 31); do seq 12; done | paste -sd, -)
write_plan 1000 "$months"
"$PROGRAM" plan.json > out
expect_text '"Asking" wins by 3,659,996,340,000.00.'
expect_text '"Asking" is dependable'

# Thanking each gift takes half of those 366 places.
with_thanks > thanks.json
"$PROGRAM" thanks.json > out
expect_text '"Asking" wins by 1,829,997,255,000.00.'

# One such person's lead owes nothing to chance either.
write_plan 1 "$months"
"$PROGRAM" plan.json > out
expect_text '"Asking" wins by 3,659,996,340.00.'
expect_text '"Asking" is dependable'

# Each of 10,000 groups of one is rerun. None can give, so the mix stops asking them all.
singles=$(seq 10000 | sed 's/.*/{ "name": "&", "supporters": 1, "gift": 0, "monthly_gift": 0,\
  "response": 0, "lapsed_response": 0, "monthly_response": 0, "opt_out": 0, "fatigue": 0.5 },/')
write_plan 1000 12 "$singles"
"$PROGRAM" --mix plan.json > out
expect_text '"Best mix" wins by 100,000.00.'
expect_text 'It was chosen on these same people'
