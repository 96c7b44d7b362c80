// What a report covers.
import ./plan { Group, Plan }

// Groups and calendars are known by their place in the plan.
pub data Scope {
  group: Int? = none,      // the only group that counts, or none for them all
  mix: List<Int>? = none,  // each group's calendar, if a mix is compared too
}

pub const whole_plan = Scope {}

pub fn Scope.first_group(self) -> Int { @group else 0 }

pub fn Scope.groups(self, plan: Plan) -> [Group] {
  // Other claims call this, so they wouldn't notice a slip in it.
  claim if @group is some(at) {
    result.size == 1 and identical(result[0], plan.groups[at])
  } else {
    identical(result, plan.groups[..])
  }

  if @group is some(at) { plan.groups[at..at + 1] } else { plan.groups }
}

pub fn Scope.supporters(self, plan: Plan) -> Int { @groups(plan).sum(group => group.supporters) }

// Supporters keep the numbers that they have in the whole plan, since those decide their luck.
pub fn Scope.first_supporter(self, plan: Plan) -> Int {
  plan.groups[..@first_group()].sum(group => group.supporters)
}

// The fatigue tests are multiples of each group's own, so without any they vary nothing.
pub fn Scope.has_fatigue(self, plan: Plan) -> Bool {
  @groups(plan).any(group => group.fatigue > 0.0)
}
