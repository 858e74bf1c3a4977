// The rules hold all through a shift, and only the operator gives orders. The claims on `Shift` say
// so of each plant's history.
part of rules

// These are the states that the plant has been in, and each came from the one before it by a
// lawful second or a lawful input.
pub spec fn is_history_of(states: [Plant], plant: Plant) -> Bool {
  states.last() == plant and every at in 1..states.size { follows(states[at - 1], states[at]) }
}

pub spec fn follows(before: Plant, after: Plant) -> Bool {
  opaque
  is_lawful_second(before, after) or any input: Input { is_lawful_input(before, input, after) }
}

// The history has only been added to.
pub spec fn carries_on(was: [Plant], now: [Plant]) -> Bool {
  was.size <= now.size and every at, state in was { now[at] == state }
}

// Only the operator changes the policy or switches a drive.
pub spec fn has_same_orders(before: Plant, after: Plant) -> Bool {
  after.policy == before.policy
    and every id: DriveId { after.drives[id].is_enabled == before.drives[id].is_enabled }
}

// A new policy reaches the plant. `only_switches_drive` says the same of a drive's switch.
pub spec fn takes_policy(before: Plant, input: Input, after: Plant) -> Bool {
  after.policy == (if input is :set_policy(policy) { policy } else { before.policy })
}

// Some drive finished the file, in a second that led to one of the states from `first` on.
pub spec fn was_read(states: [Plant], first: Int, file: TapeFile) -> Bool {
  any at in max(first, 1)..states.size {
    any id: DriveId { finished(states[at - 1], states[at], id, file) }
  }
}

// How many of the steps between these states were seconds that began under the policy.
pub spec fn seconds_under(states: [Plant], policy: Policy) -> Int {
  range_list(1, states.size).count(
    at => states[at].now > states[at - 1].now and states[at - 1].policy.in_effect() == policy
  )
}
