// What the fundraisers supply: donor groups, assumptions, costs and the calendars to compare.
import json { Json }
import unicode

pub type Money = Decimal(2)

// The limits on amounts, contacts and supporters keep every total exact in 64 bits.
pub type Amount = Money where 0 <= it <= 1_000_000
pub type Cap = Int where 0 <= it <= 366
const max_supporters = 10_000_000
pub type Headcount = Int where 1 <= it <= max_supporters

pub type Rate = F64 where 0.0 <= it <= 1.0, "must be from 0 to 1, so write 5% as 0.05"
pub type MonthOfYear = Int where 1 <= it <= 12
pub type MonthCount = Int where 1 <= it
pub type Name = Text where is_printable(it), "can't be blank or hold control characters"

// A fatigue assumption, as a percentage of the rates in the plan.
pub type Percent = Int where 0 <= it
pub const as_assumed: Percent = 100

fn is_printable(name: Str) -> Bool {
  not name.is_blank() and not name.char_list().any(c => c.is_unsafe_to_print())
}

pub type GivingState = one_time | monthly | payment_failed | lapsed
pub type MailingKind = appeal | monthly_ask | thank_you

pub data Group {
  name: Name,
  supporters: Headcount,
  starts_as: GivingState = :one_time,
  gift: Amount,
  monthly_gift: Amount,
  response: Rate,          // the chance that an appeal brings a gift
  lapsed_response: Rate,   // the same, from someone who has lapsed
  monthly_response: Rate,  // the chance that a monthly ask starts a monthly gift
  opt_out: Rate,           // the chance of opting out after a contact
  fatigue: Rate,           // the share of interest that an ask costs
  yearly_cap: Cap? = none,
}

// These are the same for every group.
pub data Assumptions {
  recovery: Rate = 0.03,  // how far interest moves back toward its start each month
  warmth: Rate = 0.04,    // how far a gift or a thank-you moves it toward its peak
  spread: Rate = 0.5,     // how far one person's gifts and fatigue may be from their group's
  lapse_after_months: MonthCount = 24,
  cancel: Rate = 0.008,
  payment_failure: Rate = 0.02,
  fix_with_reminder: Rate = 0.6,
  fix_alone: Rate = 0.25,
}

pub data Costs { appeal: Amount, monthly_ask: Amount, thank_you: Amount, payment_reminder: Amount }

// A month that's listed twice gets the mailing twice.
type Months = List<MonthOfYear> where it.size > 0, "can't be empty"

type Audience = List<GivingState>
  where it.size > 0, "can't be empty, so leave it out to send to everyone"

pub data Mailing { send: MailingKind, months: Months, to: Audience? = none }
  where send != :monthly_ask or to is none,
    "a monthly_ask is for one-time givers, so it takes no `to`"

pub fn Mailing.goes_to(self, state: GivingState) -> Bool {
  if @send == :monthly_ask { return state == :one_time }
  if @to is some(states) { states.has(state) } else { true }
}

pub data Calendar {
  name: Name,
  mailings: List<Mailing>,
  thank_gifts: Bool = false,  // whether each yes to an ask brings a thank-you
}

pub data Plan {
  seed: Int = 1,
  yearly_cap: Cap,
  costs: Costs,
  assumptions: Assumptions = Assumptions {},
  fatigue_tests: List<Percent> = [25, 50, 75, 125, 150, 200, 300, 400],
  groups: List<Group>,
  calendars: List<Calendar>,
}

pub Plan is Json

pub fn Plan.supporters(self) -> Int { @groups.sum(group => group.supporters) }

// Names are compared as they are for repeats, so at most one matches.
pub fn Plan.find_group(self, name: Str) -> Int? {
  key = unicode.name_key(name)
  @groups.find_where(group => unicode.name_key(group.name) == key)
}

pub fn Plan.find_calendar(self, name: Str) -> Int? {
  key = unicode.name_key(name)
  @calendars.find_where(calendar => unicode.name_key(calendar.name) == key)
}

pub data InvalidPlan { message: Text }

pub fn read(source: [u8]) -> Plan {
  // There's always a test that differs from the assumed fatigue.
  claim if succeeds {
    any percent in result.fatigue_tests { percent != as_assumed }
  }

  // No mailing is dropped without a word: each has a month to go out in, and someone to go to.
  claim if succeeds {
    every calendar in result.calendars {
      every mailing in calendar.mailings {
        mailing.months.size > 0 and any state: GivingState { mailing.goes_to(state) }
      }
    }
  }

  plan = json.decode_strict<Plan>(source) catch e { fail InvalidPlan { message: "{e}" } }
  if plan.problem() is some(message) { fail InvalidPlan { message } }
  plan
}

// Finds what's wrong with the plan as a whole. Each single value was checked as it was read.
fn Plan.problem(self) -> Text? {
  if @groups.is_empty() { return "a plan needs at least one group" }
  if @calendars.size < 2 { return "a plan needs at least two calendars to compare" }
  if @fatigue_tests.all(percent => percent == as_assumed) {
    return "fatigue_tests needs a percentage other than {as_assumed}"
  }

  if @supporters() > max_supporters {
    return "the groups hold more than {max_supporters.with_commas()} supporters"
  }

  if first_repeat(@groups.map(group => group.name)) is some(name) {
    return "two groups are named \"{name}\""
  }

  if first_repeat(@calendars.map(calendar => calendar.name)) is some(name) {
    return "two calendars are named \"{name}\""
  }

  none
}

fn first_repeat(names: [Name]) -> Text? {
  var seen = Set<Text>()
  for name in names {
    if not seen.add(unicode.name_key(name)) { return unicode.trim(name) }
  }

  none
}
