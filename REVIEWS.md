# Reviews

## 2027-01-09, at a2c8e4f: no bug found

### Tried
- A separate model, written to the rules in README.md and NOTES.md, with its own dice. It matched
  every CSV figure on 2,000 plans that leave nothing to luck, and was within sampling error on 60
  that don't. They mixed caps, repeated months, `to`, all four starting states and `thank_gifts`.
- On the example with `thank_gifts` added: the groups add up, the mix is its groups' choices, a
  calendar without the setting is unchanged, and the 200% test equals doubling each `fatigue`.
- Odd plans: extreme numbers, nulls, repeated keys, tied calendars, names in other scripts or like
  formulas, a byte-order mark, and a file that's cut short, doubled, linked or piped. A full disk.
- Size, on four cores: a million supporters took 18 s, 200 calendars 28 s, and 20,000 groups of one
  4 s with `--mix`. Ten million supporters were left to test/large.sh.

### For the owner to decide
README.md or NOTES.md allows each of these, but each could mislead a fundraiser. The likeliest to
hurt come first. Plans have the example's costs and cap, no opt-outs or sign-ups unless they're the
example, and seeds counted from 1.

1. **Never asking major prospects can be called dependable, even in a small group.** Take 20 people
   with `gift` 100,000, `fatigue` 0.001 and both response rates 0.0005, and compare a December appeal
   with no mailings. Asking costs 170 and is worth about 10,000 on average, yet no mailings was
   dependable on 15 seeds in 30. Beside 2,000 ordinary donors, `--mix` stopped asking them on 10
   in 30. Splitting the group, as README.md advises, can't help. It did help 5,000 people with one
   expected gift: 15 in 30 became none. The report warns of neither. Should it, when a group that
   was asked gave nothing?
2. **A calendar can be dependable when the tests changed nothing.** In the example, set each
   `fatigue` to 0, and add ten people with `fatigue` 0.05 and `yearly_cap` 0. All nine rows of the
   fatigue table are the same, and "Every month" is dependable. The verdict names the three groups
   at 0, but not the one that's never contacted, which sits badly with rule 7 in NOTES.md. And with
   only `"fatigue_tests": [99]`, the example's "Quarterly" is dependable, though it loses at 75% and
   118%. Should the word need tests that move a figure, on both sides of 100%?
3. **"Best mix" can be dependable by luck alone.** Take 1,000 like groups of 50 (`gift` 35, both
   response rates 0.07, `fatigue` 0.05), and compare a March appeal with an April one, which are all
   but equal. The mix was dependable on 4 seeds in 10, and with 200 groups on 1 in 20. README.md
   warns of this, but the report doesn't. Should the mix be scored on new people?
4. **Wearing people out after year 10 costs nothing.** `--mix` sends the example's "Loyal donors"
   "Every month", which leaves 2,221 of the 2,500 worn out, against 317 under "Quarterly". The
   verdict doesn't mention it. "Remaining" also counts people who can never be contacted again.
5. **A tight cap goes to whatever comes first.** Twelve monthly appeals under a cap of 10 never send
   December's, in any year. Four appeals under a cap of 4 lose places to `thank_gifts`, so not
   thanking was dependable (1,000 people, both response rates 0.5). Only "Held back" shows why.
