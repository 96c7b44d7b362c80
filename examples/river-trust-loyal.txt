Ten years of 2,500 invented supporters in "Loyal donors" (seed 1)

INCOME             Raised  Mailing cost  Net income  Net in year 1  Net in year 10
Every month    874,503.47    215,739.55  658,763.92     165,203.34       31,520.74
Quarterly      516,493.20    104,416.55  412,076.65      60,529.76       31,872.17
Year end only  188,451.24     34,483.25  153,967.99      13,717.22       13,089.97

SUPPORTERS     Remaining  Monthly  Lapsed  Opted out  Worn out  Contacts  Held back
Every month          742       37   1,758      1,068     2,292   245,960          1
Quarterly            667       72   1,833        317       317   122,778          0
Year end only        239       53   2,261         81        81    40,665          0
People are counted at the end of year 10. Remaining: not lapsed, so it includes Monthly.
Worn out: opted out, or under half their first interest in any month of year 10.
Held back: contacts that a cap stopped.

NET INCOME BY FATIGUE   Every month   Quarterly  Year end only               Leader
25% of assumed         1,664,446.76  642,547.58     181,398.86          Every month
50% of assumed         1,175,713.43  550,626.85     170,431.84          Every month
75% of assumed           877,001.37  477,429.97     157,884.50          Every month
As assumed               658,763.92  412,076.65     153,967.99          Every month
125% of assumed          514,659.59  355,719.96     148,361.67          Every month
150% of assumed          406,821.46  319,101.33     146,340.13          Every month
200% of assumed          272,154.75  260,268.23     134,786.47  Every month (close)
300% of assumed          129,484.93  173,575.49     115,146.65            Quarterly
400% of assumed           68,931.16  125,384.49      96,978.58            Quarterly
Close: the lead is small enough to be luck, so another seed could change it.

VERDICT
With fatigue as assumed, "Every month" wins by 246,687.27.
It still wins if fatigue is 75% lower, the furthest tested.
If fatigue is 117% higher (217% of assumed), "Quarterly" wins instead.
Take these as rough: with another seed, or at an untried percentage, the winner may change sooner.
No calendar is dependable: none leads in every fatigue test, from 25% to 400% of assumed.
