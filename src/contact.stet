// The kinds of contact that a supporter can get.
import ./plan { Amount, Costs, MailingKind }

// `tiring` is the share of the supporter's fatigue that the contact brings.
pub table Contact  | tiring: F64 {
  appeal           | 1.0
  monthly_ask      | 1.0
  thank_you        | 0.25
  payment_reminder | 0.25
}

pub table contact_for(mailing: MailingKind) -> Contact {
  :appeal      => :appeal
  :monthly_ask => :monthly_ask
  :thank_you   => :thank_you
}

// A mailing is logged, and so paid for, as the kind that it is.
claim every mailing: MailingKind { contact_for(mailing).name == mailing.name }

pub fn Contact.cost(self, costs: Costs) -> Amount {
  match self {
    :appeal => costs.appeal
    :monthly_ask => costs.monthly_ask
    :thank_you => costs.thank_you
    :payment_reminder => costs.payment_reminder
  }
}

// What some contacts cost, in cents. It doesn't call `cost`, so that claims can check that too.
pub spec fn bill(sent: [Contact], costs: Costs) -> Int {
  sent.count_of(:appeal) * costs.appeal.units
    + sent.count_of(:monthly_ask) * costs.monthly_ask.units
    + sent.count_of(:thank_you) * costs.thank_you.units
    + sent.count_of(:payment_reminder) * costs.payment_reminder.units
}
