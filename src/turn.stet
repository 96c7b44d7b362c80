// Numbers one person's contacts in a month. A contact's turn picks its dice, so no two share one.
import ./contact { Contact }

// `earlier` counts the month's earlier contacts of this kind that the calendar lists. So a month's
// second appeal has the same luck in every calendar, whatever else is sent.
pub fn turn_of(contact: Contact, earlier: Int) -> Int { earlier * Contact.all.size + Int(contact) }

// No other turn is negative, so a thank-you for a yes neither shares nor shifts another's luck.
pub fn turn_of_thanks(ask_turn: Int) -> Int { -1 - ask_turn }

test "no two contacts share a turn" {
  turns = Contact.all.flat_map(contact => List.filled_by(366, earlier => turn_of(contact, earlier)))
  expect Set.of(turns + turns.map(turn => turn_of_thanks(turn))).size == 2 * 4 * 366
}
