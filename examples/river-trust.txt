Ten years of 10,000 invented supporters (seed 1)

INCOME               Raised  Mailing cost    Net income  Net in year 1  Net in year 10
Every month    2,113,977.81    686,379.05  1,427,598.76     455,787.36       34,237.78
Quarterly      2,009,667.59    378,118.20  1,631,549.39     320,079.07       70,585.97
Year end only  1,696,646.24    133,319.20  1,563,327.04     254,050.40       79,304.54

SUPPORTERS     Remaining  Monthly  Lapsed  Opted out  Worn out  Contacts  Held back
Every month        1,389      111   8,611      6,157     9,506   789,906     26,570
Quarterly          1,632      306   8,368      2,063     3,456   447,998          0
Year end only        947      414   9,053        552       552   161,099          0
People are counted at the end of year 10. Remaining: not lapsed, so it includes Monthly.
Worn out: opted out, or under half their first interest. Held back: contacts that a cap stopped.
