# Notes

## Open questions about the spec
- **Is a "yearly" cap for January to December, or for any twelve months?** It holds for any twelve
  months in a row, which satisfies both readings.
- **Does opting out end a monthly gift?** Here it only ends contact. The gift goes on until it's
  canceled or fails, so opting out is counted beside the giving states and isn't one of them.
- **What is "lasting income"?** Here it's ten years of gifts less mailing costs, with no discounting
  and no value put on the supporters who remain afterward.
- **How does interest move?** The spec gives no formula. The one in README.md, and the defaults for
  the optional assumptions, are invented and haven't been fitted to any charity's data.

## Rules that must always hold
1. A supporter who opts out is never contacted again, not even about a failed payment.
2. Nobody gets more contacts in a year than their cap allows.
3. Everyone is in exactly one giving state each month, so nobody is lost or counted twice.
4. A calendar is called dependable only if it leads under every fatigue assumption that was tested.
   A tie isn't a lead.
5. Net income is every gift less the cost of every contact that was sent, to the cent.
6. The comparison is fair: every calendar meets the same supporters with the same luck, and the same
   plan and seed always give the same report.
