# Helpers for large.sh and large_groups.sh.

# Writes a plan in which everyone gives monthly and answers every appeal. Their fatigue isn't 0, so
# a calendar can be dependable, but it's too small to change any answer.
write_plan() {
  supporters=$1
  months=$2
  earlier_group=${3:-}
  cat > plan.json <<PLAN
{
  "yearly_cap": 366,
  "fatigue_tests": [200],
  "costs": { "appeal": 1, "monthly_ask": 0, "thank_you": 0.5, "payment_reminder": 0 },
  "assumptions": { "spread": 0, "cancel": 0, "payment_failure": 0 },
  "groups": [$earlier_group{
    "name": "All", "supporters": $supporters, "starts_as": "monthly",
    "gift": 1000000, "monthly_gift": 1000000,
    "response": 1, "lapsed_response": 0, "monthly_response": 0, "opt_out": 0, "fatigue": 1e-300
  }],
  "calendars": [
    { "name": "Silent", "mailings": [] },
    { "name": "Asking", "mailings": [{ "send": "appeal", "months": [$months] }] }
  ]
}
PLAN
}

with_thanks() { sed 's/"name": "Asking",/& "thank_gifts": true,/' plan.json; }

expect_text() {
  grep -qF -- "$1" out || { echo "expected '$1', but got: $(tail -n 20 out)"; exit 1; }
}
