// The whole installation, a second at a time. What to do next is decided in dispatch.stet, and
// this file carries it out.
import ./buffer { Buffer, RunSize, buffer_capacity, fits, largest_run, length_of }
import ./catalog {
  Cartridge, DriveId, Experiment, TapeFile, archive_count, drive_count, is_archive,
}
import ./dispatch
import ./drive { Drive, Transfer, threading_seconds }
import ./job { Urgency }
import ./library { Library }
import ./logbook { Activity, Logbook, Refusal, Waits }
import ./policy { Policy }
import ./queue { Queue, Request, Situation, copies, operator_name }
import ./robot { Load, Robot }
import ./rules

part proofs/plant

// Something that the operator or the outside world does to the plant.
pub type Input =
  | ask(Request)
  | record(RunSize)
  | set_policy(Policy)
  | set_enabled(DriveId, Bool)
  | set_cartridge_rushed(Cartridge, Bool)
  | set_urgency(job_number: Int, Urgency)

pub type Plant {
  pub readonly now: Int = 0,
  pub readonly policy: Policy = Policy {},
  pub readonly library: Library = Library(),
  pub readonly queue: Queue = Queue(),
  pub readonly buffer: Buffer = Buffer(),
  pub readonly drives: List<Drive> = List.filled(drive_count, Drive {}),
  pub readonly robot: Robot = Robot {},
  pub readonly logbook: Logbook = Logbook(),
  pub readonly writers_wanted: Int = 0,
  pub readonly is_losing_data: Bool = false,
}
  claim @drives.size == drive_count
  // What a drive is doing agrees with what's in it, and a disabled drive only gives it up.
  claim every id: DriveId {
    (@drives[id].phase == :empty) == (@library.drives[id] is none)
      and (@drives[id].is_enabled
        or @drives[id].phase is :empty | :rewinding | :unthreading(_) | :ejected)
  }
  // The robot never loads a drive that's in use, or pulls out a cartridge that hasn't been ejected.
  claim is_on_course(@robot, @library, @drives)
  // A read is from the file's own cartridge, and begins where the file does.
  claim every id: DriveId {
    match @drives[id].phase {
      :winding(to, :read_file(file)) => @library.drives[id] == file.cartridge and to == file.start
      :moving(:read_file(file)) => @library.drives[id] == file.cartridge
        and file.start <= @drives[id].head < file.start + file.size
      else => true
    }
  }
  // A write is of a run in the buffer that no other drive has started on. It goes where the data
  // ends on a cartridge for new data, and all of it will fit.
  claim every id: DriveId {
    if @drives[id].transfer() is some(:write_run(run)) and @library.drives[id] is some(cartridge) {
      cartridge >= archive_count
        and @buffer.runs.has(run)
        and fits(@buffer.tapes[cartridge], run)
        and @drives[id].position() == length_of(@buffer.tapes[cartridge])
        and every other: DriveId {
          other == id or @drives[other].transfer() != Transfer.write_run(run)
        }
    }
  }
  // The warning is only up while the next run could really be lost.
  claim if @is_losing_data { @buffer.fill + largest_run > buffer_capacity }

pub fn Plant.new() -> Plant { Plant {} }

pub fn Plant.apply(edit self, input: Input) {
  claim rules.is_lawful_input(old self, input, self)

  match input {
    :ask(request) => @queue.add(request)
    :record(size) => @record(size)
    :set_policy(policy) => @policy = policy
    :set_cartridge_rushed(cartridge, is_rushed) => @queue.set_cartridge_rushed(cartridge, is_rushed)
    :set_urgency(number, urgency) => @queue.set_urgency(number, urgency)
    :set_enabled(id, is_enabled) => {
      if @drives[id].is_enabled != is_enabled { @logbook.note(@now, :switched(id, is_enabled)) }
      @drives[id].set_enabled(is_enabled)
    }
  }
}

fn Plant.record(edit self, size: RunSize) {
  claim @is_losing_data == (@buffer.lost > old @buffer.lost)

  is_lost = not @buffer.accept(size)
  if is_lost and not @is_losing_data { @logbook.note(@now, :began_losing_data) }
  @is_losing_data = is_lost
}

pub fn Plant.tick(edit self) {
  claim rules.is_lawful_second(old self, self)

  @writers_wanted = @policy.writers_wanted(@buffer.fill, @writers_wanted)
  @run_robot()
  spec start = self
  for id in 0..drive_count {
    invariant drives_ran(start, self, 0, id)

    spec so_far = self
    @run_drive(id)
    proof one_more_turn(start, so_far, self, id)
  }

  spec finish = self
  @now += 1
  proof reasons_last(old self, self, start, finish)
}

pub fn Plant.situation(self) -> Situation {
  claim result.now == @now and result.waiting_limit == @policy.limit_minutes * 60
  claim every cartridge: Cartridge {
    result.mounted.has(cartridge) == rules.is_mounted(self, cartridge)
  }

  // Each writer is counted once, so none seems to be missing when it isn't.
  claim result.mounted.count(cartridge => cartridge >= archive_count)
    == range_list(0, drive_count)
      .count(id => rules.is_spare(self, id) and rules.is_working(@drives[id]))

  var mounted = List<Cartridge>()
  for id in 0..drive_count {
    if @library.drives[id] is some(cartridge) and @drives[id].is_working() {
      mounted.push(cartridge)
    }
  }

  coming = @robot.load()?.cartridge
  Situation { now: @now, waiting_limit: @policy.waiting_limit(), mounted, coming }
}

pub fn Plant.is_overdue(self, cartridge: Cartridge) -> Bool {
  @queue.oldest_on(cartridge) is some(oldest) and @situation().is_overdue(oldest)
}

pub fn Plant.overdue_count(self) -> Int {
  situation = @situation()
  @queue.requests.count(request => situation.is_overdue(request))
}

// Everyone's wait, counting those who are still waiting. Leaving them out would flatter a
// schedule that ignores people.
pub fn Plant.waits(self) -> Waits {
  var waits = @logbook.waits
  for request in @queue.requests { waits.add(@now - request.asked_at) }
  waits
}

// The same, for the files of one experiment.
pub fn Plant.waits_for(self, experiment: Experiment) -> Waits {
  var waits = @logbook.experiment_waits[Int(experiment)]
  for request in @queue.requests {
    if request.file.experiment() == experiment { waits.add(@now - request.asked_at) }
  }

  waits
}

// Open jobs count too, for the same reason.
pub fn Plant.job_waits(self) -> Waits {
  var waits = Waits {}
  for job in @queue.jobs { waits.add(job.waited(@now)) }
  waits
}

fn Plant.run_robot(edit self) {
  claim robot_ran(old self, self) and rules.respects_holds(old self, self)

  if @robot.has_arrived() { @finish_trip() }
  if @robot.errand == :resting and dispatch.next_errand(self) is some((errand, place)) {
    @robot.send(errand, place)
  }

  @robot.tick()
}

fn Plant.finish_trip(edit self) {
  proved require @robot.errand != :resting
  claim robot_ran(old self, self)

  match (@robot.to, @library.gripper) {
    (:drive(id), some(cartridge)) => @try_to_load(id, cartridge)
    (:drive(id), none) => {
      cartridge = @cartridge_in(id)
      @library.exchange(:drive(id))
      @drives[id].phase = :empty
      @robot.send(:shelving(cartridge), :slot(cartridge))
    }
    (:slot(slot), _) => {
      @library.exchange(:slot(slot))
      if @robot.load() is some(load) {
        @robot.send(:loading(load), :drive(load.drive))
      } else {
        @robot.rest()
      }
    }
  }
}

// A request may have passed the limit since the robot set out, so the load is judged here, at the
// mouth of the drive.
fn Plant.try_to_load(edit self, id: DriveId, cartridge: Cartridge) {
  proved require @robot.to == :drive(id) and @library.gripper == cartridge

  load = @robot.load() else panic("the robot only brings a cartridge to a drive to load it")
  if @refusal(id, cartridge) is some(refusal) {
    @logbook.note(@now, :turned_back(load, refusal))
    @robot.send(:shelving(cartridge), :slot(cartridge))
    return
  }

  @library.exchange(:drive(id))
  @drives[id].phase = :threading(threading_seconds)
  @logbook.note(@now, :loaded(load))
  @logbook.count_load()
  @robot.rest()
}

fn Plant.refusal(self, id: DriveId, cartridge: Cartridge) -> Refusal? {
  if not @drives[id].is_enabled { return :drive_disabled }
  if is_archive(cartridge) and not @queue.may_load(@situation(), cartridge) {
    return :older_request
  }

  none
}

fn Plant.run_drive(edit self, id: DriveId) {
  claim drives_ran(old self, self, id, id + 1)
  claim rules.gives_way_when_due(old self, self, id)

  if @drives[id].phase == :ready { @assign(id) }
  @logbook.spend(id, @activity(id), @now)
  @move_tape(id)
  proof reasons_last(old self, self, old self, old self)
  prove rules.sends_away_fairly(old self, self)
  proof need_only_falls(old self, self)
  proof a_drive_to_spare(old self, id)
  prove rules.enabled_drives(self) == rules.enabled_drives(old self)
  prove rules.leaves_drives_to_buffer(old self, self)
}

fn Plant.move_tape(edit self, id: DriveId) {
  match @drives[id].tick() {
    some(:read_file(file)) => if @drives[id].head == file.end() {
      @drives[id].phase = :ready
      @deliver(file)
    }
    some(:write_run(run)) => {
      if @buffer.write_gigabyte(@library.cartridge_in(id), run) { @drives[id].phase = :ready }
      if @buffer.fill + largest_run <= buffer_capacity { @is_losing_data = false }
    }
    none => {}
  }
}

fn Plant.assign(edit self, id: DriveId) {
  proved require @drives[id].phase == :ready

  match dispatch.next_step(self, id) {
    :begin(transfer, position) => @drives[id].begin(transfer, position)
    :stand_by => {}
    :release => @drives[id].release()
    :give_way => {
      @logbook.note(@now, :gave_way(id, @cartridge_in(id)))
      @drives[id].release()
    }
  }
}

fn Plant.deliver(edit self, file: TapeFile) {
  arrived_at = @now + 1
  for request in @queue.deliver(file, arrived_at) {
    invariant rules.dates_entries(old self, self)

    waited = arrived_at - request.asked_at
    @logbook.count_answer(file, waited)
    if request.physicist == operator_name {
      @logbook.note(arrived_at, :answered_operator(file, waited))
    }
  }
}

pub fn Plant.cartridge_in(self, id: DriveId) -> Cartridge { @library.cartridge_in(id) }

pub fn Plant.activity(self, id: DriveId) -> Activity {
  match @drives[id].phase {
    :moving(:read_file(_)) => :reading
    :moving(:write_run(_)) => :writing
    :winding(_, _) | :rewinding => :winding
    :threading(_) | :unthreading(_) | :ejected => :changing
    :empty if not @drives[id].is_enabled => :off
    :empty if @robot.is_serving(id) => :changing
    :empty | :ready => :idle
  }
}
