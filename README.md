# goodwill

Another appeal nearly always raises money this month, even when it costs supporters later. `goodwill`
helps a charity's fundraisers to decide how often to ask. You give it a **plan**, which is a JSON file
of your donor groups, your mailing costs and the contact calendars that you want to compare. It steps
invented supporters through ten years of each calendar, and reports the net income and who's left.

The answer depends on **fatigue**, which is how much of a supporter's interest each ask costs. You
have to guess that, so the report also says how wrong your guess must be to change the winner.

## Try it
Run these in the project's folder. The first takes a few minutes, since it proves and tests the
program as it builds it.

    stet release -o out/goodwill
    out/goodwill examples/river-trust.json

That [plan](examples/river-trust.json) compares three calendars on 10,000 supporters. In
[its report](examples/river-trust.txt), appealing every month nets the most in year 1 and the least
over ten years. The report ends:

    With fatigue as assumed, "Quarterly" wins by 68,222.35.
    If fatigue is 25% lower (75% of assumed), "Every month" wins instead.
    If fatigue is 18% higher (118% of assumed), "Year end only" wins instead.
    Take these as rough: with another seed, or at an untried percentage, the winner may change sooner.
    No calendar is dependable: none leads in every fatigue test, from 25% to 400% of assumed.

## Writing a plan
A plan needs a yearly cap on contacts, your costs, at least one group and at least two calendars. Start
from a copy of the example, or from this smaller one:

    {
      "yearly_cap": 12,
      "costs": { "appeal": 0.85, "monthly_ask": 1.40, "thank_you": 0.60, "payment_reminder": 1.00 },
      "groups": [{
        "name": "Donors", "supporters": 2000, "gift": 40, "monthly_gift": 10,
        "response": 0.10, "lapsed_response": 0.03, "monthly_response": 0.02,
        "opt_out": 0.003, "fatigue": 0.06
      }],
      "calendars": [
        { "name": "Quarterly", "mailings": [{ "send": "appeal", "months": [3, 6, 9, 12] }] },
        { "name": "December", "mailings": [{ "send": "appeal", "months": [12] }] }
      ]
    }

Rates run from 0 to 1, so 5% is 0.05. Amounts are in any one currency, up to 1,000,000. A setting is
required unless it has a default, and an unknown one is refused.

| Setting | Meaning | Default |
|-|-|-|
| `yearly_cap` | the most contacts, of any kind, that a person gets in any twelve months: 0 to 366 | |
| `costs` | the cost of one `appeal`, `monthly_ask`, `thank_you` and `payment_reminder` | |
| `groups` | donor groups, with up to 10,000,000 supporters in all | |
| `calendars` | two or more contact calendars | |
| `assumptions` | rates that all groups share | see below |
| `fatigue_tests` | percentages of every group's `fatigue` to try, besides 100. At least one has to differ from 100 | 25, 50, 75, 125, 150, 200, 300, 400 |
| `seed` | picks the invented supporters and their luck | 1 |

| In a group | Meaning | Default |
|-|-|-|
| `name`, `supporters` | what it's called, and how many people it has | |
| `starts_as` | a giving state: `one_time`, `monthly`, `payment_failed` or `lapsed` | `one_time` |
| `gift`, `monthly_gift` | the average one-time gift and monthly payment | |
| `response`, `lapsed_response` | the chance that an appeal brings a gift, before and after lapsing | |
| `monthly_response` | the chance that a monthly ask starts a monthly gift | |
| `opt_out` | the chance of opting out after a contact | |
| `fatigue` | the share of their interest that each ask costs | |
| `yearly_cap` | a cap for this group. The lower of the two caps holds | none |

| In a calendar | Meaning | Default |
|-|-|-|
| `name`, `mailings` | what it's called, and a list of what it sends, which may be empty | |
| `thank_gifts` | `true` or `false`: whether each gift or sign-up brings a thank-you | `false` |

| In a mailing | Meaning | Default |
|-|-|-|
| `send` | `appeal`, `monthly_ask` or `thank_you` | |
| `months` | 1 to 12, repeated every year. List a month twice to send it twice. Can't be empty | |
| `to` | the giving states that get it. Not for a `monthly_ask`, which goes to one-time givers. Can't be empty | all |

| In `assumptions` | Meaning | Default |
|-|-|-|
| `recovery` | how far interest moves back toward 1 each month | 0.03 |
| `warmth` | how far a one-time gift or a thank-you moves it toward 2 | 0.04 |
| `spread` | how far a person's gifts and fatigue may be above or below their group's | 0.5 |
| `lapse_after_months` | the months without a gift after which a one-time giver has lapsed | 24 |
| `cancel`, `payment_failure` | the chance each month that a monthly gift is canceled, or that it fails | 0.008, 0.02 |
| `fix_with_reminder`, `fix_alone` | the chance of fixing a failed payment in a month with a reminder, and in one without | 0.6, 0.25 |

### Thanking gifts
A calendar with `thank_gifts` sends a thank-you for each yes, besides its own mailings:

    { "name": "Quarterly", "thank_gifts": true, "mailings": [ … ] }

A yes is a gift in answer to an appeal, even from a lapsed or a monthly giver, or a sign-up in answer
to a monthly ask. Monthly payments, fixed payments and gifts from before year 1 aren't thanked.

It costs, warms and tires as any thank-you does, and shows in the contacts and the mailing cost. Like
any contact, it can prompt an opt-out, and isn't sent after one. **It also counts toward the yearly
cap,** so under a tight cap it can be held back, or take the place of a later ask.

## Reading the report
The **winner** is the calendar with the highest net income over the ten years. Nothing is discounted,
and no value is put on the supporters who remain afterward. Results shift with the seed, and less so
with more supporters.

A supporter is **worn out** if they have opted out, or if their interest is under half of what it was
at the start. The report's "Worn out" counts, once each, everyone who's worn out at the end of any
month of year 10.

Each **fatigue test** runs the calendars again, with every group's fatigue at some percentage of what
you assumed. The tests are multiples of the plan's own figures, so they can't expose a fatigue that's
far too low. A fatigue of exactly 0 isn't varied at all, and the verdict ends by naming each such
group. If every group's is 0, it says only who wins, and that no calendar is dependable.

A **tipping point** is a fatigue at which the winner changes. It need not be the very nearest, since
not every percentage is tried. Where calendars run close, luck can change the winner sooner, or between
two tests that it wins. To try more, list them in `fatigue_tests`.

A calendar is **dependable** only if the tests vary some group's fatigue, and it has the highest net
income in them all, by more than luck would explain. A lead that could be luck is marked "(close)", and
[Close leads](#close-leads) gives the rules for that.

## Other ways to run it

    out/goodwill --group "Loyal donors" examples/river-trust.json    # one group alone
    out/goodwill --mix examples/river-trust.json    # a calendar for each group
    out/goodwill --csv examples/river-trust.json    # each calendar month by month

The command exits with 1 for a bad plan, 2 for a bad command line, an unknown group or an unreadable
file, and 3 if output was lost.

### One group
`--group NAME` prints the report, or with `--csv` the CSV, for that group alone. Case doesn't matter.
Its people and their luck are the ones that it has in the whole plan, so the groups add up to the
whole. Leaders, close leads, tipping points and what's dependable are judged from that group alone,
and the verdict names no other group.
[The report on "Loyal donors"](examples/river-trust-loyal.txt) has a different winner:

    Ten years of 2,500 invented supporters in "Loyal donors" (seed 1)
    ...
    With fatigue as assumed, "Every month" wins by 246,687.27.

### A calendar for each group
`--mix` chooses each group's calendar, with fatigue as assumed. Every group starts on the calendar
that nets the most for the whole plan. It switches only to one that beats that one, in that group, by
more than luck. If several do, it takes the one that nets it the most.
[On the example](examples/river-trust-mix.txt), two groups switch:

    NET INCOME BY GROUP  Every month     Quarterly  Year end only           Send
    New donors            -39,948.78     43,526.78      47,298.12      Quarterly
    Loyal donors          658,763.92    412,076.65     153,967.99    Every month
    Monthly givers        808,783.62  1,175,945.96   1,362,060.93  Year end only
    Each group keeps "Quarterly" unless another calendar beats it there by more than luck.

The usual report follows, with one more calendar, "Best mix", which sends each group its choice. Here
it nets 27% more than "Quarterly". It's chosen once, so a fatigue test or a tipping point shows how
that same mix fares if the assumption is wrong. If no group switches, there's no "Best mix".

**The mix is chosen and scored on the same invented people, which can flatter it, most of all with
many small groups.** A group that switched by luck still counts its gain, in the fatigue tests too.
Try other seeds, and trust the switches that stay. The report warns of this whenever it calls the mix
dependable.

With `--csv`, only the months are printed, with those of "Best mix" last. `--mix` can't be used with
`--group`, and exits with 1 if the plan has its own calendar named "Best mix".

### Month by month
`--csv` prints a row for each calendar and month in place of the report, for a spreadsheet. Its
`worn_out` is each month's own count. The file has no byte-order mark, so import it as UTF-8.

## How long it takes
On four cores, the example takes a second or two, and under a minute with a million supporters.

**Many small groups are slow,** because each group of up to 4,000 is run several more times to measure
its luck. 100,000 of the example's supporters took 39 s in 300 groups, and 5 s in 3.

## The model
Everyone starts with an interest of 1. Their chances of giving, signing up and fixing a payment are
multiplied by it, and their chances of opting out and canceling are divided by it. Each month:

1. Interest moves back toward 1.
2. A monthly giver pays, cancels and so lapses, or has a failed payment. That brings one reminder
   the next month, and they lapse if it isn't fixed within three months.
3. The month's mailings go out, except to those who have opted out or reached their cap. A one-time
   gift or a thank-you adds `warmth`. Each ask then takes the `fatigue` share of their interest, and
   a thank-you or a reminder a quarter of that. A lapsed supporter who gives has returned. With
   `thank_gifts`, a yes is thanked once its ask has taken that share, and before their next mailing.
4. A one-time giver who hasn't given for too long lapses.

Every calendar meets the same people with the same luck. No new donors are recruited.

The formula for interest and the defaults in `assumptions` are invented. They weren't fitted to any
charity's data.

## Close leads
A lead is **close**, and so could be luck, if any of these holds against some rival. The same rules
judge each fatigue test, a group that's shown alone and a switch in a mix.
- **It's within two standard deviations** of how much it varies from seed to seed. That's estimated
  from the invented supporters, and from reruns of each group of up to 4,000 with new people.
- **One major donor's luck often undoes it:** over a tenth of the reruns of the groups of four or
  fewer would tie or overturn it.
- **It could be one gift that never came.** The rival sends some group more appeals than the leader
  does, and gets no gift from its appeals there in ten years, though the group's `response` or
  `lapsed_response` is above 0. And the lead is no more than that group's `gift`.

Apart from that last rule, a lead that owes nothing to chance is never close, however few people it
comes from.

**Some rare events can still be missed,** if they turn up in neither the plan nor its reruns. That can
happen to a large monthly giver's sign-up, cancellation or unfixed payment, and to a major donor's
opt-out. It can also happen to a rare gift that the last rule leaves out, because the rival sends no
more appeals than the leader, or gets some other gift from that group, or trails by more than one
`gift`.

**Gifts that never came don't add up across groups,** since each group is judged alone. So never
asking several small groups of prospects can be dependable, though it wouldn't be for any one of them.

If your income hangs on a rare event in a group of over 1,000, and it's expected about once in ten
years, split that group into groups of 1,000 or fewer, which are rerun more. With 5,000 prospects and
one expected sign-up, never asking was dependable on 13 seeds in 30, and on none once they were split
into five. That takes up to nine times as long. It isn't needed for a gift that the last rule covers.
Nor does it help in a smaller group, or with an event that's unlikely to come even once, so judge
those by hand.

## What's proved, and what's tested
### Proved
The compiler proves these rules for every plan, and every run that finishes.
- **Opting out.** Someone who opts out stays opted out, is never contacted again, and costs nothing
  in any later month.
- **Caps.** In any twelve months in a row, nobody gets more contacts than the lower of the charity's
  cap and their group's.
- **Nobody is lost or counted twice.** Every monthly figure counts each supporter once, in their own
  group. The four giving states are never negative, and add up to the number of supporters. Every
  calendar starts from the same people.
- **The groups add up** to the whole plan, in each figure of every month and in "Worn out", under
  every calendar and any fatigue.
- **Worn out.** The count for year 10 has everyone who's worn out at the end of any of its months,
  once each, and nobody else.
- **The mix.** It starts from the calendar that nets the most. A group switches if, and only if, some
  calendar beats that one there by more than luck, and takes the best that does. Ties go to the
  first. Under the mix, each group has just the figures that it has under its chosen calendar, at
  any fatigue. If any group switches, the mix nets more than every single calendar, with fatigue as
  assumed. A verdict that calls the mix dependable also warns that it can be flattered.
- **Costs.** A month's spending is the plan's price for each contact that was sent, to the cent.
- **Gifts.** A monthly gift is paid once in a month if it was there at the month's start and is in
  good standing at its end, and otherwise not at all. All other income is one-time gifts, at most
  one for each appeal that was sent.
- **Sign-ups and returns.** Nobody starts a monthly gift unless they were sent a monthly ask that
  month, and no lapsed supporter returns unless they were sent an appeal.
- **Thanking gifts.** Each thank-you that `thank_gifts` adds comes straight after an ask that the
  person said yes to, and no yes is thanked twice. Without the setting, none is added. Every yes is
  thanked, unless the person has opted out or a contact to them is counted as "Held back" that month.
- **Net income,** for a year or for all ten, is what was raised less what was spent, to the cent.
  Calendars are ranked by it.
- **Dependable.** The tests are the plan's own fatigue and all of `fatigue_tests`, and at least one
  differs from 100%. A calendar is dependable if, and only if, some group's fatigue is above 0, and
  it nets more than every rival in every test, by more than luck.
- **Empty mailings.** A plan is accepted only if each mailing has a month and a giving state to go to.
- **Untested fatigue.** If every group's fatigue is 0, the verdict ends by saying so, and that no
  calendar is dependable. If only some groups' is, it names each of them.
- **Tipping points.** If there's a winner, and it loses or ties a test at a lower fatigue, the verdict
  gives a percentage at which it no longer wins, and calls that rough. It still wins one percent
  nearer to 100, and in every test that's nearer. The same goes for a higher fatigue. It may also
  lose at a nearer percentage that wasn't tried.

With `--group`, "some group" and "every group" above mean that group alone.

### Only tested
The proofs don't cover the things below, so those rest on tests. Many of the tests compare the program
with a slow, plain version of the model, on generated plans of 2 to 4 calendars and up to 200
supporters, at any fatigue. The two share their dice, which have tests of their own, and both follow
one reading of "The model" above.
- **What is sent.** The plain version checks that a calendar's appeals and monthly asks go out at all,
  that each mailing goes to the right people in the right months, and that "Held back" counts just the
  contacts that a cap stopped. Another test checks that a gift of 0 is thanked.
- **What people do.** The plain version checks who gives and how much, who opts out, cancels, lapses or
  is worn out, what each contact does to interest, and how a fatigue test scales anyone's fatigue.
- **The three rules for a close lead.** In the proved rules, "more than luck" means more than the
  program's own estimate. The plain version checks that estimate, also on a plan with a group of every
  size. Other tests check exactly that each size of group counts once, however often it's rerun.
- **Whether that estimate is a good one.** Tests show that a lead which owes nothing to chance isn't
  close. With 1 to 12 major donors, they show that a lead is close under 1.25 standard deviations of
  other seeds, and isn't over 3.25. Between those, the estimate's own luck can give either mark.
- **Rare events.** Tests show that another seed seldom overturns a lead that isn't marked close, even if
  it hangs on one major donor's gift, sign-up, cancellation, failed payment or opt-out. They try groups
  of up to 1,500, with an event that's expected 0.3 to 2 times in ten years, and up to 30 people with a
  gift whose chance is 5% to 95%. It can fail for a rarer event or a larger group, as "Close leads" says.
- **Fairness.** Tests check that calendars get the same luck, that a calendar's figures don't depend on
  its rivals or on whether they thank gifts, and that the report is the same on any number of cores.
- **What is printed.** Of the report's text, only the sentences on untested fatigue, the tipping points'
  percentages and the two warnings are proved. Every figure and verdict in the report and the CSV is
  compared with the plain version's, with `--group`, with `--mix` and with neither.
- **The command itself.** Tests cover reading a plan and the options, finding a group by its name, the
  exit codes, and running the largest plans.

### Checked as it runs
The ranges of a plan's values are checked as it's read. Overflow and indexes are checked too, so a
total that overflowed would stop the program, and wouldn't be printed.

## Changing the program
[NOTES.md](NOTES.md) lists the rules that must always hold, and the finer ones that this page leaves
out. `stet prove` checks the proofs, and `stet test --scripts` runs all the tests.

In src/, supporter.stet has one person's month, simulation.stet adds everyone up, and noise.stet has
the rules for a close lead. study.stet runs the fatigue tests, mix.stet chooses a mix, and report.stet
words the results. The plain version is model.tests. Tests build their plans with samples.tests or
random_plans.tests, and run the command with command.tests.
