// One shift at the console. A rival plant gets the same work and the same orders, but always reads
// first come, first served, to show what the schedule is worth.
import ./forecast { applied, left_alone, ticked, with_runs }
import ./plant { Input, Plant }
import ./policy { Policy }
import ./rules { carries_on, has_same_orders, is_history_of, is_lawful_input }
import ./scenario { Arrival, Scenario, shift_seconds }

const sample_seconds = 20

// A shift that's younger than this may be thrown away without asking.
const settling_seconds = 10 * 60

// The state of the operator's plant at one moment, for the timeline.
pub data Sample { at: Int, fill: Int, waiting: Int }

pub type Shift {
  pub readonly scenario: Scenario,
  pub readonly plant: Plant = Plant(),
  pub readonly rival: Plant = Plant(),
  pub readonly samples: List<Sample> = [],

  // How long each of the operator's policies has been in force, in the order that they first ran.
  pub readonly seconds_under: Map<Policy, Int> = Map(),

  // What's still to arrive, with the next one last.
  pub readonly upcoming: List<Arrival>,

  // Every state that each plant has been in. These are only for the claims, and aren't stored.
  history: ProofOnly<List<Plant>> = proof_only([Plant()]),
  rival_history: ProofOnly<List<Plant>> = proof_only([Plant()]),
}
  // Whatever a method does to a plant is a series of seconds and orders that each keep the rules.
  claim is_history_of(@history, @plant) and is_history_of(@rival_history, @rival)
  claim every method {
    carries_on(old @history, @history) and carries_on(old @rival_history, @rival_history)
  }
  // However far the shift goes, it forgets no run. So each one is in the buffer or fully on tape.
  claim every method {
    @plant.buffer.accepted.starts_with(old @plant.buffer.accepted)
  }
  // Each second is credited to the policy that it passed under, and to no other.
  claim every policy: Policy {
    (@seconds_under.get(policy) else 0) == rules.seconds_under(@history, policy)
  }

pub fn Shift.new(scenario: Scenario, policy: Policy) -> Shift {
  claim result.plant.now == 0 and result.plant.policy == policy

  var shift = Shift { scenario, upcoming: scenario.arrivals().reversed() }
  shift.apply(:set_policy(policy))
  shift.receive_arrivals()
  shift.take_sample_if_due()
  shift
}

pub fn Shift.is_over(self) -> Bool { @plant.now >= shift_seconds }

pub fn Shift.is_worth_keeping(self) -> Bool {
  // That's from 08:10:00 until it's over, at 11:00:00.
  claim result == (600 <= @plant.now < 10_800)

  @plant.now >= settling_seconds and not @is_over()
}

pub fn Shift.apply(edit self, input: Input) {
  claim is_lawful_input(old @plant, input, @plant)
  claim identical(@plant, applied(old @plant, input))

  @plant.apply(input)
  @rival.apply(
    if input is :set_policy(policy) {
      :set_policy(Policy { ..policy, reading_order: :arrival })
    } else {
      input
    }
  )

  @history = proof_only(@history + [@plant])
  @rival_history = proof_only(@rival_history + [@rival])
}

pub fn Shift.advance(edit self, seconds: Int) {
  claim @plant.now == old @plant.now + max(0, min(seconds, shift_seconds - old @plant.now))
  claim has_same_orders(old @plant, @plant)

  // However many seconds go by at once, nobody loses their place without getting their file.
  claim every request in old @plant.queue.requests {
    @plant.queue.requests.has(request) or rules.was_read(@history, old @history.size, request.file)
  }

  // If nobody asked for anything, the plant has done just what a forecast has it do.
  claim if has_no_asks(old @upcoming, @plant.now) {
    identical(@plant, left_alone(old @plant, old @upcoming, @plant.now - old @plant.now).0)
  }

  for _ in 0..min(seconds, shift_seconds - @plant.now) {
    invariant carries_on(old @history, @history)
    invariant if has_no_asks(old @upcoming, @plant.now) {
      identical(
        (@plant, @upcoming[..]),
        left_alone(old @plant, old @upcoming, @plant.now - old @plant.now),
      )
    }

    invariant every request in old @plant.queue.requests {
      @plant.queue.requests.has(request)
        or rules.was_read(@history, old @history.size, request.file)
    }

    @tick()
    @receive_arrivals()
    @take_sample_if_due()
  }
}

fn Shift.tick(edit self) {
  claim rules.is_lawful_second(old @plant, @plant) and @history == old @history + [@plant]
  claim identical(@plant, ticked(old @plant))

  @seconds_under.get_or_insert(@plant.policy.in_effect(), 0) += 1
  @plant.tick()
  @rival.tick()
  @history = proof_only(@history + [@plant])
  @rival_history = proof_only(@rival_history + [@rival])
}

fn Shift.receive_arrivals(edit self) {
  claim @plant.now == old @plant.now and has_same_orders(old @plant, @plant)
  claim every request in old @plant.queue.requests { @plant.queue.requests.has(request) }
  claim (old @upcoming).starts_with(@upcoming)
  claim if has_no_asks(old @upcoming, @plant.now) {
    identical((@plant, @upcoming[..]), with_runs(old @plant, old @upcoming))
  }

  now = @plant.now
  while @upcoming.last()?.at == now and @upcoming.pop() is some(arrival) {
    invariant if has_no_asks(old @upcoming, now) {
      identical(with_runs(@plant, @upcoming), with_runs(old @plant, old @upcoming))
    }

    @apply(arrival.input)
  }
}

fn Shift.take_sample_if_due(edit self) {
  if @plant.now % sample_seconds != 0 { return }
  (fill, waiting) = (@plant.buffer.fill, @plant.queue.requests.size)
  @samples.push(Sample { at: @plant.now, fill, waiting })
}

spec fn has_no_asks(upcoming: [Arrival], until: Int) -> Bool {
  every arrival in upcoming { arrival.at > until or arrival.input is :record(_) }
}
