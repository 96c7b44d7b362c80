import ./plan { GivingState }

// How many supporters are in each giving state.
pub type Census {
  pub readonly supporters: Int = 0,
  pub readonly one_time: Int = 0,
  pub readonly monthly: Int = 0,
  pub readonly payment_failed: Int = 0,
  pub readonly lapsed: Int = 0,
}
  // Everyone is in exactly one giving state.
  claim @one_time + @monthly + @payment_failed + @lapsed == @supporters
  claim @one_time >= 0 and @monthly >= 0 and @payment_failed >= 0 and @lapsed >= 0

pub fn Census.new() -> Census {
  claim result.supporters == 0

  Census {}
}

pub fn Census.in_state(self, state: GivingState) -> Int {
  claim 0 <= result <= @supporters

  match state {
    :one_time => @one_time
    :monthly => @monthly
    :payment_failed => @payment_failed
    :lapsed => @lapsed
  }
}

pub fn Census.remaining(self) -> Int {
  claim result == @one_time + @monthly + @payment_failed

  @supporters - @lapsed
}

pub fn Census.count(edit self, state: GivingState) {
  claim @supporters == old @supporters + 1
  claim every other: GivingState {
    @in_state(other) == (old self).in_state(other) + if other == state { 1 } else { 0 }
  }

  @supporters += 1
  match state {
    :one_time => @one_time += 1
    :monthly => @monthly += 1
    :payment_failed => @payment_failed += 1
    :lapsed => @lapsed += 1
  }
}

pub fn Census.add(edit self, other: Census) {
  claim every state: GivingState {
    @in_state(state) == (old self).in_state(state) + other.in_state(state)
  }

  @supporters += other.supporters
  @one_time += other.one_time
  @monthly += other.monthly
  @payment_failed += other.payment_failed
  @lapsed += other.lapsed
}
