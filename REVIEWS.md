# Reviews

## 2027-01-09, at a2c8e4f: no bug found

### Tried
- A separate model, written to the rules in README.md and NOTES.md, with its own dice. It matched
  every CSV figure on 2,000 plans that leave nothing to luck, and was within sampling error on 60
  that don't. They mixed caps, repeated months, `to`, all four starting states and `thank_gifts`.
- On the example with `thank_gifts` added: the groups add up, the mix is its groups' choices, a
  calendar without the setting is unchanged, and the 200% test equals doubling each `fatigue`.
- Odd plans: extreme numbers, nulls, repeated keys, tied calendars, names in other scripts or like
  formulas, a byte-order mark, and a file that's cut short, doubled, linked or piped. A full disk.
- Size, on four cores: a million supporters took 18 s, 200 calendars 28 s, and 20,000 groups of one
  4 s with `--mix`. Ten million supporters were left to test/large.sh.

### For the owner to decide
README.md or NOTES.md allows each of these, but each could mislead a fundraiser. The likeliest to
hurt come first. Plans have the example's costs and cap, no opt-outs or sign-ups unless they're the
example, and seeds counted from 1.

1. **Never asking major prospects can be called dependable, even in a small group.** Take 20 people
   with `gift` 100,000, `fatigue` 0.001 and both response rates 0.0005, and compare a December appeal
   with no mailings. Asking costs 170 and is worth about 10,000 on average, yet no mailings was
   dependable on 15 seeds in 30. Beside 2,000 ordinary donors, `--mix` stopped asking them on 10
   in 30. Splitting the group, as README.md advises, can't help. It did help 5,000 people with one
   expected gift: 15 in 30 became none. The report warns of neither. Should it, when a group that
   was asked gave nothing?
2. **A calendar can be dependable when the tests changed nothing.** In the example, set each
   `fatigue` to 0, and add ten people with `fatigue` 0.05 and `yearly_cap` 0. All nine rows of the
   fatigue table are the same, and "Every month" is dependable. The verdict names the three groups
   at 0, but not the one that's never contacted, which sits badly with rule 7 in NOTES.md. And with
   only `"fatigue_tests": [99]`, the example's "Quarterly" is dependable, though it loses at 75% and
   118%. Should the word need tests that move a figure, on both sides of 100%?
3. **"Best mix" can be dependable by luck alone.** Take 1,000 like groups of 50 (`gift` 35, both
   response rates 0.07, `fatigue` 0.05), and compare a March appeal with an April one, which are all
   but equal. The mix was dependable on 4 seeds in 10, and with 200 groups on 1 in 20. README.md
   warns of this, but the report doesn't. Should the mix be scored on new people?
4. **Wearing people out after year 10 costs nothing.** `--mix` sends the example's "Loyal donors"
   "Every month", which leaves 2,221 of the 2,500 worn out, against 317 under "Quarterly". The
   verdict doesn't mention it. "Remaining" also counts people who can never be contacted again.
5. **A tight cap goes to whatever comes first.** Twelve monthly appeals under a cap of 10 never send
   December's, in any year. Four appeals under a cap of 4 lose places to `thank_gifts`, so not
   thanking was dependable (1,000 people, both response rates 0.5). Only "Held back" shows why.

## 2027-01-09, at 7a12099: one bug

### Tried
This review looked where the one above didn't.
- The release build, made as README.md says. It prints all three example reports exactly.
- Leads marked close, against how much they really vary over 30 to 100 seeds. That found the bug.
- The example's tipping points on five seeds. Trying every percentage from 60 to 140 gave the same
  ones. Fatigue tests of 0 and of the largest whole number also ran.
- Plans in UTF-16 and Latin-1, a million nested lists, about 50 odd spellings of values, and ten bad
  values of `thank_gifts`. Group names and paths that look like options, and a closed output.
  Each was read rightly or refused.
- The same calendar shifted by a month or more, empty lists, and the same people in more groups.

### Bug: a few major donors make a sure lead "close", so no calendar is dependable
**Input.** Everyone here answers every appeal, so nothing is left to luck:

    { "yearly_cap": 14, "assumptions": { "spread": 0 },
      "costs": { "appeal": 0.85, "monthly_ask": 1.40, "thank_you": 0.60, "payment_reminder": 1 },
      "groups": [
        { "name": "Regulars", "supporters": 2000, "gift": 5, "monthly_gift": 0, "response": 1,
          "lapsed_response": 1, "monthly_response": 0, "opt_out": 0, "fatigue": 0.005 },
        { "name": "Patron", "supporters": 1, "gift": 10000, "monthly_gift": 0, "response": 1,
          "lapsed_response": 1, "monthly_response": 0, "opt_out": 0, "fatigue": 0.005 } ],
      "calendars": [
        { "name": "Quarterly", "mailings": [{ "send": "appeal", "months": [3, 6, 9, 12] }] },
        { "name": "December", "mailings": [{ "send": "appeal", "months": [12] }] } ] }

**The right answer** is that "Quarterly" is dependable. It nets 731,966.00 against 182,991.50 in
every fatigue test, and seeds 1 to 30 all print the same figures. NOTES.md calls a lead close if
it's "within two standard deviations of luck", which here is 0. Its exception is for a plan of four
supporters or fewer, and this has 2,001. Without the patron, who only widens the lead, the program
does call "Quarterly" dependable.

**What it did.** It marked all nine tests close, and said:

    Close: the lead is small enough to be luck, so another seed could change it.
    With fatigue as assumed, "Quarterly" wins by 548,974.50, which could be luck.
    No calendar is dependable, though, since a lead marked close could be luck.

**It happens with ordinary rates too.** Keep those calendars and costs, and use the default `spread`
and a `fatigue` of 0.05. Take 2,000 donors (`gift` 35, `response` 0.07, `lapsed_response` 0.025) and
4 major ones (10,000, 0.6, 0.3). On seeds 1 to 100, "Quarterly" led every fatigue test. As assumed,
its lead averaged 617,645, with a standard deviation of 113,191, and was never under 341,498. All
100 reports said that it could be luck.

README.md's proved rule still holds, since there "more than luck" means more than the program's
estimate. The net incomes and the winner are right.

### For the owner to decide
The docs allow each of these. The likeliest to hurt come first.

1. **`--mix` leaves a group of four or fewer on a far worse calendar.** Add 4 major donors to the
   example (`gift` 1,000, `response` 0.6, `lapsed_response` 0.3, `fatigue` 0.05, no sign-ups or
   opt-outs). "Every month" nets 271,926.92 from them and "Quarterly" 99,819.92, yet they're sent
   "Quarterly". So it went on all of 30 seeds, though the gain was never under 41,000. NOTES.md says
   that such a group never switches, but README.md and the report blame luck. Should they say so?
2. **"Worn out" depends on how near December the last ask falls.** Take 5,000 of the ordinary donors
   above, with `fatigue` 0.2 and one appeal a year. The report shows 1,576 worn out if it's sent in
   December, and 0 if in January, though that leaves 1,574 worn out in January of year 10. Moving
   the example's "Quarterly" appeals two months earlier cuts its 3,456 to 2,750, with nearly the same
   income. Should the report give year 10's average or peak?
3. **An empty `to` or `months` drops a mailing without a word.** Someone could mean `"to": []` as
   no restriction. On the appeals of the example's "Quarterly", it sends none of them, and the
   winner becomes "Year end only". Should it be refused?
4. **Splitting groups, as README.md advises, makes a large plan take minutes.** On four cores, a
   million of the example's supporters took 23 s in 3 groups, and 317 s in 1,000 groups of 1,000.
   100,000 took 2 s in 3 groups, and 84 s in groups of one. Nothing is printed meanwhile, and
   README.md gives only "under a minute with a million supporters". Should it warn of this?
