import ./plan { Money }

// Money and contacts, for any span of time and any number of supporters.
pub data Books {
  raised: Money = 0,
  spent: Money = 0,
  contacts: Int = 0,
  held_back: Int = 0,  // contacts that a cap stopped
}

pub fn Books.net(self) -> Money { @raised - @spent }

pub fn Books.add(edit self, other: Books) {
  @raised += other.raised
  @spent += other.spent
  @contacts += other.contacts
  @held_back += other.held_back
}
