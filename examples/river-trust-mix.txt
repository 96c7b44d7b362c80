NET INCOME BY GROUP  Every month     Quarterly  Year end only           Send
New donors            -39,948.78     43,526.78      47,298.12      Quarterly
Loyal donors          658,763.92    412,076.65     153,967.99    Every month
Monthly givers        808,783.62  1,175,945.96   1,362,060.93  Year end only
Each group keeps "Quarterly" unless another calendar beats it there by more than luck.

Ten years of 10,000 invented supporters (seed 1)

INCOME               Raised  Mailing cost    Net income  Net in year 1  Net in year 10
Every month    2,113,977.81    686,379.05  1,427,598.76     455,787.36       34,237.78
Quarterly      2,009,667.59    378,118.20  1,631,549.39     320,079.07       70,585.97
Year end only  1,696,646.24    133,319.20  1,563,327.04     254,050.40       79,304.54
Best mix       2,519,213.93    454,862.30  2,064,351.63     423,976.69       94,554.27

SUPPORTERS     Remaining  Monthly  Lapsed  Opted out  Worn out  Contacts  Held back
Every month        1,389      111   8,611      6,157     9,690   789,906     26,570
Quarterly          1,632      306   8,368      2,063     3,541   447,998          0
Year end only        947      414   9,053        552       552   161,099          0
Best mix           1,754      396   8,246      2,677     5,258   531,183          1
People are counted at the end of year 10. Remaining: not lapsed, so it includes Monthly.
Worn out: opted out, or under half their first interest in any month of year 10.
Held back: contacts that a cap stopped.

NET INCOME BY FATIGUE   Every month     Quarterly  Year end only      Best mix         Leader
25% of assumed         3,186,966.75  2,236,869.16   1,710,482.16  3,295,974.71       Best mix
50% of assumed         2,321,380.30  1,990,967.84   1,658,901.50  2,715,379.05       Best mix
75% of assumed         1,798,546.54  1,791,145.41   1,606,258.17  2,346,520.03       Best mix
As assumed             1,427,598.76  1,631,549.39   1,563,327.04  2,064,351.63       Best mix
125% of assumed        1,178,415.58  1,495,196.07   1,526,550.15  1,869,720.83       Best mix
150% of assumed          979,679.69  1,372,880.69   1,486,864.03  1,707,501.74       Best mix
200% of assumed          751,021.55  1,180,232.70   1,419,223.64  1,492,823.12       Best mix
300% of assumed          493,983.92    914,416.52   1,298,631.62  1,230,932.42  Year end only
400% of assumed          364,315.70    734,804.50   1,183,113.08  1,067,565.30  Year end only

VERDICT
With fatigue as assumed, "Best mix" wins by 432,802.24.
It still wins if fatigue is 75% lower, the furthest tested.
If fatigue is 147% higher (247% of assumed), "Year end only" wins instead.
Take these as rough: with another seed, or at an untried percentage, the winner may change sooner.
No calendar is dependable: none leads in every fatigue test, from 25% to 400% of assumed.
