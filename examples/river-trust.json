{
  "yearly_cap": 14,
  "costs": { "appeal": 0.85, "monthly_ask": 1.40, "thank_you": 0.60, "payment_reminder": 1.00 },
  "groups": [
    {
      "name": "New donors", "supporters": 6000, "gift": 35, "monthly_gift": 10,
      "response": 0.07, "lapsed_response": 0.025, "monthly_response": 0.015,
      "opt_out": 0.004, "fatigue": 0.07
    },
    {
      "name": "Loyal donors", "supporters": 2500, "gift": 60, "monthly_gift": 15,
      "response": 0.14, "lapsed_response": 0.04, "monthly_response": 0.03,
      "opt_out": 0.002, "fatigue": 0.05
    },
    {
      "name": "Monthly givers", "supporters": 1500, "starts_as": "monthly", "yearly_cap": 10,
      "gift": 30, "monthly_gift": 15,
      "response": 0.05, "lapsed_response": 0.025, "monthly_response": 0.02,
      "opt_out": 0.002, "fatigue": 0.06
    }
  ],
  "calendars": [
    {
      "name": "Every month",
      "mailings": [
        { "send": "appeal", "months": [1, 2, 3, 4, 5, 6, 7, 8, 9, 10, 11, 12] },
        { "send": "monthly_ask", "months": [5] }
      ]
    },
    {
      "name": "Quarterly",
      "mailings": [
        { "send": "appeal", "months": [3, 6, 9, 12] },
        { "send": "monthly_ask", "months": [5] },
        { "send": "thank_you", "months": [1, 7], "to": ["one_time", "monthly"] }
      ]
    },
    {
      "name": "Year end only",
      "mailings": [
        { "send": "appeal", "months": [12] },
        { "send": "monthly_ask", "months": [5] },
        { "send": "thank_you", "months": [1, 7], "to": ["one_time", "monthly"] }
      ]
    }
  ]
}
