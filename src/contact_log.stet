// One supporter's consent, and the contacts that they've had. Every contact has to be let through
// here, so this small module alone keeps the rules on opting out and on caps.
import ./contact { Contact }
import ./plan { Cap }

pub const month_count = 120
pub const start_of_year_10 = month_count - 12

// Month 0 is January of the first year.
pub type Month = Int where 0 <= it < month_count

pub type Decision = sent | opted_out | over_cap

pub type ContactLog {
  pub readonly cap: Cap,
  pub readonly has_opted_out: Bool = false,
  pub readonly months: List<Month> = [],  // the month of each contact, oldest first
  pub readonly kinds: ProofOnly<List<Contact>> = proof_only([]),  // what each one was

  // The contacts in the twelve months up to `counted_in`, kept so that a busy month counts just
  // once.
  counted_in: Month = 0,
  recent: Int = 0,
}
  claim @kinds.size == @months.size
  claim @recent == @months.count(month => month > @counted_in - 12)

  // No twelve months in a row hold more contacts than the cap.
  claim every start: Int { @months.count(month => start <= month < start + 12) <= @cap }

  // An opt-out is final, and no contact follows it.
  claim every method {
    if old @has_opted_out { @has_opted_out and @months == old @months }
  }
  claim every method { @cap == old @cap }

pub fn ContactLog.new(cap: Cap) -> ContactLog { ContactLog { cap } }

pub fn ContactLog.opt_out(edit self) {
  claim @has_opted_out and @months == old @months and @kinds == old @kinds

  @has_opted_out = true
}

// Records a contact in this month, if one is allowed.
pub fn ContactLog.request(edit self, kind: Contact, now: Month) -> Decision {
  claim @months == if result == :sent { old @months + [now] } else { old @months }
  claim @kinds == if result == :sent { old @kinds + [kind] } else { old @kinds }
  claim @has_opted_out == old @has_opted_out
  claim (result == :opted_out) == @has_opted_out

  // A contact is only held back for the cap when the cap has been reached.
  claim if result == :over_cap { @months.count(month => month > now - 12) >= @cap }

  if @has_opted_out { return :opted_out }
  if now != @counted_in {
    @counted_in = now
    @recent = @months.count(month => month > now - 12)
  }

  if @recent >= @cap { return :over_cap }
  @months.push(now)
  @kinds = proof_only(@kinds + [kind])
  @recent += 1
  :sent
}
