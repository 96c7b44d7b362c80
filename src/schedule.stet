import ./contact_log { Month }
import ./plan { Calendar, GivingState, MailingKind }

// A calendar, laid out so that it's quick to ask what one supporter is due in one month.
pub type Schedule { due: List<List<MailingKind>>, pub readonly thank_gifts: Bool }
  claim @due.size == 12 * GivingState.all.size

  // Only one-time givers are asked to give monthly.
  claim every at, mailings in @due {
    if mailings.has(:monthly_ask) { at % GivingState.all.size == Int(GivingState.one_time) }
  }

fn slot(month: Int, state: GivingState) -> Int { month % 12 * GivingState.all.size + Int(state) }

pub fn Schedule.new(calendar: Calendar) -> Schedule {
  claim result.thank_gifts == calendar.thank_gifts

  var due = List.filled(12 * GivingState.all.size, List<MailingKind>())
  for mailing in calendar.mailings {
    for state in GivingState.all {
      if not mailing.goes_to(state) { continue }
      for month in mailing.months { due[slot(month - 1, state)].push(mailing.send) }
    }
  }

  Schedule { due, thank_gifts: calendar.thank_gifts }
}

// The mailings are in the order of the plan, which decides who gets the last place under a cap.
pub fn Schedule.mailings(self, month: Month, state: GivingState) -> [MailingKind] {
  claim if result.has(:monthly_ask) { state == :one_time }

  @due[slot(month, state)]
}
