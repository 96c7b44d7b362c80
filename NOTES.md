# Notes

## Open questions about the spec
- **Is a "yearly" cap for January to December, or for any twelve months?** It holds for any twelve
  months in a row, which satisfies both readings.
- **Does opting out end a monthly gift?** Here it only ends contact. The gift goes on until it's
  canceled or fails, so opting out is counted beside the giving states and isn't one of them.
- **What is "lasting income"?** Here it's ten years of gifts less mailing costs, with no discounting
  and no value put on the supporters who remain afterward.
- **How does interest move?** The spec gives no formula. The one in README.md, and the defaults for
  the optional assumptions, are invented and haven't been fitted to any charity's data.
- **How rare an event must the estimate of luck allow for?** Groups of over 4,000 aren't rerun. If
  5,000 prospects are expected to make one gift of 200,000 in ten years, never asking them is called
  dependable on about 4 seeds in 10. Rerunning every group would take up to 9 times as long.
- **Has someone lapsed as soon as their monthly gift ends?** Here they have, even if they made an
  extra gift the month before. They could count as a one-time giver until that gift is too old.
- **Is the CSV for Excel, or for scripts?** It's UTF-8 with no byte-order mark, which suits scripts.
  Excel needs the mark to show a name such as "Noël" rightly when it opens the file directly.

## Rules that must always hold
1. A supporter who opts out is never contacted again, not even about a failed payment.
2. Nobody gets more contacts in a year than their cap allows.
3. Everyone is in exactly one giving state each month, so nobody is lost or counted twice.
4. A calendar is called dependable only if it leads in every fatigue test, and those tests vary some
   group's fatigue. A tie isn't a lead.
5. Net income is every gift less the cost of every contact that was sent, to the cent.
6. The comparison is fair: every calendar meets the same supporters with the same luck, and the same
   plan and seed always give the same report.
7. The report never leaves its reader thinking that a group's fatigue was tested when it wasn't.

## Other rules that a user would notice
- A cap is first come, first served, and keeps no room for December. Within a month, a payment
  reminder goes first, and then the mailings in the plan's order. One that's held back isn't sent later.
- A month's mailing lists are drawn up after its monthly payments and before its first mailing.
- A new monthly gift is first paid the month after the ask. Missed payments aren't made up.
- A monthly giver can answer an appeal with an extra gift, and stays a monthly giver.
- A group that starts as `payment_failed` had its payments fail the month before year 1. The last
  gifts of one that starts as `one_time` are spread evenly over the `lapse_after_months` before it.
- The report's "Monthly" leaves out those with a failed payment, and its "Remaining" includes them.
  "Remaining" also includes those who have opted out and haven't yet lapsed.
- A lead is "close" if, against any rival, it's within two standard deviations of luck. So a plan
  with four supporters or fewer never has a dependable calendar.
- Luck is estimated twice, and the larger counts: from the plan's supporters, and from rerunning its
  small groups with new people. A group of up to 1,000 is rerun 8 times, up to 2,000 4 times, and up
  to 4,000 twice. Reruns add nothing to any figure.
- A plan has to list at least one fatigue test other than 100.
- Calendars' names have to differ, and so do groups', by more than case, spaces at their ends, or
  how an accent was typed.
