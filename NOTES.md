# Notes

## Open questions
- Is a third rule for a close lead wanted? Two standard deviations alone break rule 14: one donor's
  gift that comes one time in five is 2.5 of them when it comes, yet four seeds in five overturn it.
  So a lead is also close if the luck of groups of four or fewer often undoes it.
- Should the gifts that never came add up across groups? Today each group's counts alone. So ten
  small groups of prospects can make never asking dependable, though no one of them would.

## Rules that must always hold
1. A supporter who opts out is never contacted again, not even about a failed payment or to thank
   them for a yes.
2. Nobody gets more contacts in any twelve months in a row than their cap allows.
3. Everyone is in exactly one giving state each month, so nobody is lost or counted twice.
4. A calendar is called dependable only if it leads in every fatigue test, and those tests vary some
   group's fatigue. With `--group`, it has to be that group's. A tie isn't a lead.
5. Net income is every gift less the cost of every contact that was sent, to the cent.
6. The comparison is fair: every calendar meets the same supporters with the same luck, and the same
   plan and seed always give the same report.
7. The report never leaves its reader thinking that a group's fatigue was tested when it wasn't.
8. The groups add up to the whole plan, to the cent and the person, in every month, calendar and
   fatigue test, and so do their "Worn out" counts. A group that's shown alone has the people and luck
   that it has in the whole plan.
9. Under "Best mix", each group has exactly the results that it has under its chosen calendar.
10. With fatigue as assumed, "Best mix" nets more than every single calendar.
11. Each thank-you that `thank_gifts` adds answers one yes from that person in that month, and no yes
    is thanked twice.
12. A calendar without `thank_gifts` has the same figures whether or not another calendar has it.
13. Apart from README.md's rule for a gift that never came, a lead that owes nothing to chance is
    never close, however few people it comes from.
14. Another seed seldom overturns a lead that isn't marked close, even if it hangs on one major donor.

## Other rules that a user would notice
- A cap is first come, first served, and keeps no room for December. Within a month, a payment
  reminder goes first, and then the mailings in the plan's order. One that's held back isn't sent later.
- Rules 1 and 2 outrank `thank_gifts`. Someone who says yes and opts out at the same ask isn't
  thanked. A thank-you for a yes counts toward the cap as soon as it's due, so it can be held back,
  or take the place of a later ask.
- A thank-you for a yes can prompt an opt-out, like any contact. It has luck of its own, and leaves
  that of the calendar's mailings alone.
- Someone signs up only once in a month, so a second monthly ask after that brings no thank-you.
- A gift is thanked whatever its size, even in a group whose `gift` is 0.
- A month's mailing lists are drawn up after its monthly payments and before its first mailing.
- Opting out ends contact, and not a monthly gift, which goes on until it's canceled or fails. So
  opting out is counted beside the giving states, and isn't one of them.
- Someone has lapsed as soon as their monthly gift ends, even if they made an extra gift the month
  before.
- A new monthly gift is first paid the month after the ask. Missed payments aren't made up.
- A monthly giver can answer an appeal with an extra gift, and stays a monthly giver.
- A group that starts as `payment_failed` had its payments fail the month before year 1. The last
  gifts of one that starts as `one_time` are spread evenly over the `lapse_after_months` before it.
- The report's "Monthly" leaves out those with a failed payment, and its "Remaining" includes them.
  "Remaining" also includes those who have opted out and haven't yet lapsed.
- Small groups are rerun with new people, who add nothing to any figure. A group of 5 to 1,000 is
  rerun 8 times, up to 2,000 4 times, and up to 4,000 twice. For all of those together, luck is
  estimated from their own people and from their reruns, and the larger counts.
- A group of four or fewer is rerun 100 times. If such groups hold over 80 people in all, they share
  8,000 new people, though each is still rerun at least 8 times.
- In asking whether over a tenth of those reruns undo a lead, the tenth is rounded up. All such groups
  are rerun together, and the other groups keep their results.
- The rule for a gift that never came counts the appeals that were really sent, after caps and
  opt-outs, and only the plan's own people. Each group is judged alone, so their gifts don't add up.
- Any fatigue above 0 counts as varied, even one that changes no figure because it's tiny or its
  group is never contacted.
- A plan has to list at least one fatigue test other than 100.
- Calendars' names have to differ, and so do groups', by more than case, spaces at their ends, or
  how an accent was typed. `--group` matches its NAME in the same way.
- With `--group`, the verdict names no other group, even one whose fatigue is 0.
- In a mix, a calendar only has to beat the starting one by more than luck, and not the others. So a
  group can pass over the calendar that nets it the most, if that one's gain could be luck.
- Ties for the starting calendar, or among those that a group could switch to, go to the one that's
  first in the plan.
- `--mix` refuses a plan that has its own "Best mix", compared as for repeats, even if no group would
  switch.
