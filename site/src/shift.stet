// One shift at the console. A rival plant gets the same work and the same orders, but always reads
// first come, first served, to show what the schedule is worth.
import ./plant { Input, Plant }
import ./policy { Policy }
import ./scenario { Arrival, Scenario, shift_seconds }

const sample_seconds = 20

// The state of the operator's plant at one moment, for the timeline.
pub data Sample { at: Int, fill: Int, waiting: Int }

pub type Shift {
  pub readonly scenario: Scenario,
  pub readonly plant: Plant = Plant(),
  pub readonly rival: Plant = Plant(),
  pub readonly samples: List<Sample> = [],

  // What's still to arrive, with the next one last.
  upcoming: List<Arrival>,
}

pub fn Shift.new(scenario: Scenario, policy: Policy) -> Shift {
  var shift = Shift { scenario, upcoming: scenario.arrivals().reversed() }
  shift.apply(:set_policy(policy))
  shift.receive_arrivals()
  shift
}

pub fn Shift.is_over(self) -> Bool { @plant.now >= shift_seconds }

pub fn Shift.apply(edit self, input: Input) {
  @plant.apply(input)
  @rival.apply(
    if input is :set_policy(policy) {
      :set_policy(Policy { ..policy, order: :arrival })
    } else {
      input
    }
  )
}

pub fn Shift.advance(edit self, seconds: Int) {
  for _ in 0..min(seconds, shift_seconds - @plant.now) {
    @plant.tick()
    @rival.tick()
    @receive_arrivals()
  }
}

fn Shift.receive_arrivals(edit self) {
  now = @plant.now
  while @upcoming.last()?.at == now and @upcoming.pop() is some(arrival) { @apply(arrival.input) }
  if now % sample_seconds == 0 {
    @samples.push(Sample { at: now, fill: @plant.buffer.fill, waiting: @plant.queue.requests.size })
  }
}
