// One invented supporter, and what happens to them in a month.
import ./books { Books }
import ./contact { Contact, bill, contact_for }
import ./contact_log { ContactLog, Month, start_of_year_10 }
import ./interest { Interest }
import ./luck { Luck }
import ./plan { Amount, Assumptions, GivingState, Group, MailingKind, Money, Percent, Plan }
import ./schedule { Schedule }
import ./turn { turn_of, turn_of_thanks }

// A failed payment that isn't fixed within this many months ends the monthly gift.
const months_to_fix = 3

type Gift = Money where 0 <= it

// How many appeals were sent, and how many of them brought a gift.
pub data Appeals { sent: Int = 0, answered: Int = 0 }

pub type Supporter {
  plan: read Plan,
  group: read Group,
  luck: Luck,
  gift: Gift,
  monthly_gift: Gift,
  fatigue: F64,
  last_gift_month: Int,     // negative for a gift before the first year
  failure_month: Int = -1,  // when their payment last failed
  pub readonly state: GivingState,
  pub readonly interest: Interest,
  pub readonly log: ContactLog,
  pub readonly appeals: Appeals = Appeals {},
  pub readonly was_worn_out_in_year_10: Bool = false,  // at the end of any of its months so far
}

// The same id gives the same person, whichever calendar they then meet.
pub fn Supporter.new(plan: Plan, group: Group, id: Int, fatigue_percent: Percent) -> Supporter {
  // They start as their group does, and live by its rates and the plan's.
  claim identical(result.group, group) and identical(result.plan, plan)
  claim result.state == group.starts_as
  claim result.log.months.is_empty() and not result.log.has_opted_out
  claim not result.was_worn_out_in_year_10

  // Their cap is the lower of the charity's and their group's.
  claim result.log.cap <= plan.yearly_cap
  claim if group.yearly_cap is some(cap) { result.log.cap <= cap }
  claim result.log.cap == plan.yearly_cap or result.log.cap == group.yearly_cap

  luck = Luck.new(plan.seed, id)
  generosity = personal_factor(plan.assumptions, luck.roll(:generosity))
  impatience = personal_factor(plan.assumptions, luck.roll(:patience))

  // Earlier gifts are spread out, so that a group doesn't all lapse in the same month.
  months_ago = luck.roll(:last_gift) * F64(plan.assumptions.lapse_after_months)
  Supporter {
    plan,
    group,
    luck,
    gift: scaled(group.gift, generosity),
    monthly_gift: scaled(group.monthly_gift, generosity),
    fatigue: group.fatigue * impatience * F64(fatigue_percent) / 100.0,
    last_gift_month: -1 - (months_ago.floor().to_int() else panic("it's less than an Int")),
    state: group.starts_as,
    interest: Interest.new(),
    log: ContactLog.new(min(plan.yearly_cap, group.yearly_cap else plan.yearly_cap)),
  }
}

// Turns a roll into a factor from 1 - spread to 1 + spread.
fn personal_factor(assumptions: Assumptions, roll: F64) -> F64 {
  1.0 + assumptions.spread * (2.0 * roll - 1.0)
}

fn scaled(amount: Amount, factor: F64) -> Gift {
  Money.units((F64(amount.units) * factor).round().to_int() else panic("a factor is at most 2"))
}

pub fn Supporter.is_worn_out(self) -> Bool { @log.has_opted_out or @interest.is_worn_out() }

// Whether `after` is `before`, followed by `count` contacts in `month`.
pub spec fn is_extended(before: [Month], after: [Month], month: Month, count: Int) -> Bool {
  count >= 0 and after.size == before.size + count and every at in 0..after.size {
    after[at] == if at < before.size { before[at] } else { month }
  }
}

// How many contacts of one kind they've been sent since they were `earlier`.
spec fn Supporter.sent_since(self, earlier: Supporter, kind: Contact) -> Int {
  @log.kinds.count_of(kind) - earlier.log.kinds.count_of(kind)
}

// How many appeals they've answered with a gift since they were `earlier`.
spec fn Supporter.gifts_since(self, earlier: Supporter) -> Int {
  @appeals.answered - earlier.appeals.answered
}

spec fn has_monthly_gift(state: GivingState) -> Bool { state is :monthly | :payment_failed }

// The cents that a monthly gift has brought since they were `earlier`, in the same month.
spec fn Supporter.payment_since(self, earlier: Supporter) -> Int {
  if has_monthly_gift(earlier.state) and @state == :monthly { @monthly_gift.units } else { 0 }
}

// Whether they've started a monthly gift since they were `earlier`, in the same month.
spec fn Supporter.has_signed_up(self, earlier: Supporter) -> Bool {
  has_monthly_gift(@state) and not has_monthly_gift(earlier.state)
}

// The state that the month's mailing lists found them in, which is after any monthly payment.
spec fn Supporter.listed_state(self, earlier: Supporter) -> GivingState {
  if not has_monthly_gift(earlier.state) { return earlier.state }
  if has_monthly_gift(@state) { @state } else { :lapsed }
}

// How many thank-yous they're due since they were `earlier`: those among the month's `mailings`,
// and with `thank_gifts`, one for each gift and one for a sign-up. A monthly payment brings none.
spec fn Supporter.thanks_due(
  self,
  earlier: Supporter,
  mailings: [MailingKind],
  thank_gifts: Bool,
) -> Int {
  yeses = @gifts_since(earlier) + if @has_signed_up(earlier) { 1 } else { 0 }
  mailings.count_of(:thank_you) + if thank_gifts { yeses } else { 0 }
}

// Whether they've had no more thank-yous since they were `earlier` than are `due`, and fewer only
// because of an opt-out or their cap.
spec fn Supporter.is_thanked(self, earlier: Supporter, due: Int, held_back: Int) -> Bool {
  sent = @sent_since(earlier, :thank_you)
  sent <= due and (@log.has_opted_out or due <= sent + held_back)
}

// Steps through one month, and returns what it brought in and cost. It and its steps are inline
// because nearly all the time is spent here.
pub inline fn Supporter.live(edit self, month: Month, schedule: Schedule) -> Books {
  // After an opt-out, nothing is sent or paid for.
  claim if old @log.has_opted_out {
    @log.has_opted_out and result.contacts == 0 and result.spent == 0
  }

  // Every contact is logged under this month, so the log's cap covers them all.
  claim @log.cap == old @log.cap
  claim is_extended(old @log.months, @log.months, month, result.contacts)
  claim if result.contacts == 0 { result.spent == 0 }

  // Each contact that was sent is paid for once, at the plan's price for its kind.
  claim result.spent.units == bill(@log.kinds, @plan.costs) - bill(old @log.kinds, @plan.costs)
  claim (old @log.kinds).is_prefix_of(@log.kinds)

  // All that's raised is the month's payment, and at most one gift for each appeal that was sent.
  claim 0 <= @gifts_since(old self) <= @sent_since(old self, :appeal)
  claim result.raised.units == @payment_since(old self) + @gifts_since(old self) * @gift.units

  // They get the thank-yous that they're due, and no others.
  claim {
    mailings = schedule.mailings(month, @listed_state(old self))
    @is_thanked(old self, @thanks_due(old self, mailings, schedule.thank_gifts), result.held_back)
  }

  // A gift that keeps them from lapsing is in the books.
  claim if @last_gift_month != old @last_gift_month {
    result.raised.units >= @payment_since(old self) + @gift.units
  }

  // Being worn out in year 10 is never forgotten, and nothing else counts as that.
  claim @was_worn_out_in_year_10
    == (old @was_worn_out_in_year_10 or (month >= 108 and @is_worn_out()))

  // They stay the same person, in the same group.
  claim @gift == old @gift and @monthly_gift == old @monthly_gift and @luck == old @luck
  claim identical(@group, old @group) and identical(@plan, old @plan)

  // Nobody signs up without being asked, or returns without being sent an appeal.
  claim if @has_signed_up(old self) { @sent_since(old self, :monthly_ask) > 0 }
  claim if old @state == :lapsed and @state != :lapsed { @sent_since(old self, :appeal) > 0 }

  // They're thanked for a yes only straight after the ask that they said it to, and so just once.
  claim before Supporter.thank_for_yes(_, _, _, _) {
    last Supporter.answer returned true
      and last Supporter.contact(_, kind, _, _, _) returned true
      and kind is :appeal | :monthly_ask
  }

  // These are the four steps of "The model" in README.md.
  var books = Books {}
  @interest.settle(@plan.assumptions.recovery)
  @handle_payment(month, edit books)
  @send_mailings(month, schedule, edit books)
  @lapse_if_idle(month)

  if month >= start_of_year_10 and @is_worn_out() { @was_worn_out_in_year_10 = true }
  books
}

inline fn Supporter.handle_payment(edit self, month: Month, edit books: Books) {
  match @state {
    :monthly => @collect_payment(month, edit books)
    :payment_failed => @chase_payment(month, edit books)
    :one_time | :lapsed => {}
  }
}

fn Supporter.collect_payment(edit self, month: Month, edit books: Books) {
  if @interest.leaves(@plan.assumptions.cancel, @luck.roll(:cancels, month)) {
    @state = :lapsed
  } else if @luck.roll(:payment_fails, month) < @plan.assumptions.payment_failure {
    @state = :payment_failed
    @failure_month = month
  } else {
    books.raised += @monthly_gift
  }
}

// One reminder is sent, in the month after the failure. Missed payments aren't made up.
fn Supporter.chase_payment(edit self, month: Month, edit books: Books) {
  reminder = Contact.payment_reminder
  was_reminded = month == @failure_month + 1
    and @contact(reminder, month, turn_of(reminder, earlier: 0), edit books)
  rate = if was_reminded {
    @plan.assumptions.fix_with_reminder
  } else {
    @plan.assumptions.fix_alone
  }

  if @interest.responds(rate, @luck.roll(:payment_is_fixed, month)) {
    @state = :monthly
    books.raised += @monthly_gift
  } else if month - @failure_month >= months_to_fix {
    @state = :lapsed
  }

  if was_reminded { @tire(reminder) }
}

inline fn Supporter.send_mailings(edit self, month: Month, schedule: Schedule, edit books: Books) {
  // The month's lists are drawn up once, so answering one mailing doesn't bring on another.
  mailings = schedule.mailings(month, @state)
  for at, mailing in mailings {
    invariant is_extended(old @log.months, @log.months, month, books.contacts - old books.contacts)
    invariant books.spent.units - bill(@log.kinds, @plan.costs)
      == old books.spent.units - bill(old @log.kinds, @plan.costs)
    invariant if books.contacts == old books.contacts { books.spent == old books.spent }
    invariant if old @log.has_opted_out {
      @log.has_opted_out and books.contacts == old books.contacts
    }

    invariant 0 <= @gifts_since(old self) <= @sent_since(old self, :appeal)
    invariant books.raised.units == old books.raised.units + @gifts_since(old self) * @gift.units
    invariant if @last_gift_month != old @last_gift_month { @gifts_since(old self) > 0 }
    invariant @gift == old @gift and @monthly_gift == old @monthly_gift
    invariant @sent_since(old self, :monthly_ask) >= 0
    invariant @state == old @state
      or (old @state == :one_time
        and @state == :monthly
        and @sent_since(old self, :monthly_ask) > 0)
      or (old @state == :lapsed and @state == :one_time and @sent_since(old self, :appeal) > 0)
    invariant {
      due = @thanks_due(old self, mailings[..at], schedule.thank_gifts)
      @is_thanked(old self, due, books.held_back - old books.held_back)
    }

    // Each kind has its own arm, so that its inlined code needn't look the kind up.
    repeats = mailings[..at].count(earlier => earlier == mailing)
    match mailing {
      :appeal => @ask(:appeal, month, repeats, schedule, edit books)
      :monthly_ask => @ask(:monthly_ask, month, repeats, schedule, edit books)
      :thank_you => @thank(month, turn_of(:thank_you, repeats), edit books)
    }
  }
}

// Sends an appeal or a monthly ask, unless they've opted out or reached their cap.
inline fn Supporter.ask(
  edit self,
  mailing: MailingKind,
  month: Month,
  repeats: Int,
  schedule: Schedule,
  edit books: Books,
) {
  contact = contact_for(mailing)
  turn = turn_of(contact, repeats)
  if not @contact(contact, month, turn, edit books) { return }
  said_yes = @answer(mailing, month, turn, edit books)
  @tire(contact)  // An ask costs later, and not in its own answer.
  if said_yes and schedule.thank_gifts { @thank_for_yes(month, turn, edit books) }
}

inline fn Supporter.lapse_if_idle(edit self, month: Month) {
  if @state == :one_time and month - @last_gift_month >= @plan.assumptions.lapse_after_months {
    @state = :lapsed
  }
}

// Sends a contact if it's allowed, and returns whether it was sent.
fn Supporter.contact(edit self, kind: Contact, month: Month, turn: Int, edit books: Books) -> Bool {
  claim @log.kinds == if result { old @log.kinds + [kind] } else { old @log.kinds }
  claim books.spent.units - bill(@log.kinds, @plan.costs)
    == old books.spent.units - bill(old @log.kinds, @plan.costs)

  match @log.request(kind, month) {
    :sent => {}
    :opted_out => return false
    :over_cap => {
      books.held_back += 1
      return false
    }
  }

  books.contacts += 1
  books.spent += kind.cost(@plan.costs)
  if @interest.leaves(@group.opt_out, @luck.roll(:opts_out, month, turn)) { @log.opt_out() }
  true
}

fn Supporter.tire(edit self, contact: Contact) { @interest.fade(@fatigue * contact.tiring) }

// Returns whether they said yes, with a gift or a sign-up.
fn Supporter.answer(
  edit self,
  mailing: MailingKind,
  month: Month,
  turn: Int,
  edit books: Books,
) -> Bool {
  // A yes to an appeal is a gift in the books, and one to a monthly ask is a new monthly gift.
  claim books.raised == old books.raised + if result and mailing == :appeal { @gift } else { 0 }
  claim (result and mailing != :appeal) == (old @state != :monthly and @state == :monthly)

  match mailing {
    :appeal => {
      @appeals.sent += 1
      rate = if @state == :lapsed { @group.lapsed_response } else { @group.response }
      if not @interest.responds(rate, @luck.roll(:gives, month, turn)) { return false }
      @appeals.answered += 1
      books.raised += @gift
      @last_gift_month = month
      @interest.grow(@plan.assumptions.warmth)
      if @state == :lapsed { @state = :one_time }
      true
    }
    :monthly_ask => {
      if @state == :monthly { return false }  // They signed up at an earlier ask this month.
      roll = @luck.roll(:starts_monthly, month, turn)
      if not @interest.responds(@group.monthly_response, roll) { return false }
      @state = :monthly
      true
    }
    :thank_you => false  // It asks for nothing.
  }
}

// Sends a thank-you of either kind, unless they've opted out or reached their cap.
inline fn Supporter.thank(edit self, month: Month, turn: Int, edit books: Books) {
  if not @contact(:thank_you, month, turn, edit books) { return }
  @interest.grow(@plan.assumptions.warmth)
  @tire(:thank_you)
}

// A claim on `live` tells these apart from the calendar's own thank-yous by this function's name.
fn Supporter.thank_for_yes(edit self, month: Month, ask_turn: Int, edit books: Books) {
  @thank(month, turn_of_thanks(ask_turn), edit books)
}
