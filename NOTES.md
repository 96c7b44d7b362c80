# Notes

## Rules that must always hold
1. A supporter who opts out is never contacted again, and nobody gets more contacts in any twelve
   months in a row than their cap allows. That covers payment reminders, and outranks `thank_gifts`,
   so someone who says yes and opts out at the same ask isn't thanked.
2. Everyone is in exactly one giving state each month, so nobody is lost or counted twice.
3. Net income is every gift less the cost of every contact that was sent, to the cent.
4. Each thank-you that `thank_gifts` adds answers one yes from that person in that month, and no yes
   is thanked twice.
5. The comparison is fair. Every calendar meets the same supporters with the same luck, so its
   figures don't depend on its rivals, or on whether they have `thank_gifts`. The same plan and seed
   always give the same report.
6. A group has the same people and luck in the whole plan, alone and in a mix. So the groups add up
   to the whole plan, to the cent and the person, in every month, calendar and fatigue test, and in
   "Worn out". Under "Best mix", each has exactly the results that it has under its chosen calendar.
7. With fatigue as assumed, "Best mix" nets more than every single calendar.
8. A calendar is called dependable only if it leads in every fatigue test, and those tests vary some
   group's fatigue. With `--group`, it has to be that group's. A tie isn't a lead.
9. The report never leaves its reader thinking that a group's fatigue was tested when it wasn't.
10. Another seed seldom overturns a lead that isn't marked close, even if it hangs on one major donor.
11. Apart from README.md's rule for a gift that never came, a lead that owes nothing to chance is
    never close, however few people it comes from.

## Other rules that a user would notice
Contacts:
- A cap is first come, first served, and keeps no room for December. Within a month, a payment
  reminder goes first, and then the mailings in the plan's order. One that's held back isn't sent later.
- A month's mailing lists are drawn up after its monthly payments and before its first mailing.
- A thank-you for a yes has luck of its own, and leaves that of the calendar's mailings alone.

Giving:
- Someone signs up only once in a month, so a second monthly ask after that brings no thank-you.
- A new monthly gift is first paid the month after the ask. Missed payments aren't made up.
- A monthly giver who answers an appeal with an extra gift stays a monthly giver. They have lapsed as
  soon as their monthly gift ends, even if they made an extra gift the month before.
- Opting out ends contact, and not a monthly gift, which goes on until it's canceled or fails. So
  opting out is counted beside the giving states, and isn't one of them.
- A group that starts as `payment_failed` had its payments fail the month before year 1. The last
  gifts of one that starts as `one_time` are spread evenly over the `lapse_after_months` before it.
- The report's "Monthly" leaves out those with a failed payment, and its "Remaining" includes them.
  "Remaining" also includes those who have opted out and haven't yet lapsed.

Close leads:
- The new people in a rerun add nothing to any figure.
- A group of 5 to 1,000 is rerun 8 times, up to 2,000 4 times, and up to 4,000 twice. For all of those
  together, luck is estimated from their own people and from their reruns, and the larger counts.
- A group of four or fewer is rerun 100 times. If such groups hold over 80 people in all, they share
  8,000 new people, though each is still rerun at least 8 times.
- In asking whether over a tenth of those reruns undo a lead, the tenth is rounded up. All such groups
  are rerun together, and the other groups keep their results.
- The rule for a gift that never came counts the appeals that were really sent, after caps and
  opt-outs, and only the plan's own people.

The plan:
- Any fatigue above 0 counts as varied, even one that changes no figure because it's tiny or its
  group is never contacted.
- Calendars' names have to differ, and so do groups', by more than case, spaces at their ends, or
  how an accent was typed. `--group` matches its NAME in the same way.
- `--mix` matches a plan's own "Best mix" in that way too, and refuses it even if no group would switch.
