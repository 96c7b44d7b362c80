// Who the report counts as worn out.
import server/scenarios
import ./command { expect_output }
import ./samples { appeals, givers, plan_of }

test "an appeal in January wears out as many as one in December" with scenarios {
  groups = [givers("Donors", 500, gift: 35, rates: (0.07, 0.025), fatigue: 0.2)]
  expect_output("", plan_of(groups, [appeals("December", [12]), appeals("January", [1])]), """
    Ten years of 500 invented supporters (seed 1)

    INCOME      Raised  Mailing cost  Net income  Net in year 1  Net in year 10
    December  3,974.88      4,250.00     -275.12         110.81         -250.67
    January   4,842.35      4,250.00      592.35         835.84         -170.38

    SUPPORTERS  Remaining  Monthly  Lapsed  Opted out  Worn out  Contacts  Held back
    December           12        0     488          0       154     5,000          0
    January            19        0     481          0       154     5,000          0
    People are counted at the end of year 10. Remaining: not lapsed, so it includes Monthly.
    Worn out: opted out, or under half their first interest in any month of year 10.
    Held back: contacts that a cap stopped.

    NET INCOME BY FATIGUE  December   January           Leader
    50% of assumed           296.00  1,295.08  January (close)
    As assumed              -275.12    592.35  January (close)
    200% of assumed         -959.91   -403.26  January (close)
    Close: the lead is small enough to be luck, so another seed could change it.

    VERDICT
    With fatigue as assumed, "January" wins by 867.47, which could be luck.
    It still wins if fatigue is 50% lower, the furthest tested.
    It still wins if fatigue is 100% higher, the furthest tested.
    "January" leads in every fatigue test, from 50% to 200% of assumed.
    No calendar is dependable, though, since a lead marked close could be luck.
    """)
}
