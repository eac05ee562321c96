// Carries out a schedule, and collects the log.
pub module

import clock
import sockets { SignalQueue }
import tasks
import chaos/schedule { Plan, Step, Target }
import records/events { Source }
import records/floor { Floor }
import ./fleet { Fleet }
import ./logbook { Logbook }

pub type Limits = logbook.Limits

// A round of `collect` reads 64 KB of each pipe, and Linux lets a child enlarge its pipe to 1 MB.
const rounds_to_empty_a_pipe = 16

type Soak {
  fleet: Fleet,
  log: Logbook,
  signals: read SignalQueue,
  began: MonotonicTime,
  has_stood_still: Bool = false,
}

// Runs until the plan's time is up, a signal arrives or the log shows trouble. However it ends,
// the children are then resumed and stopped, and their output is read to its end. `options` are
// only logged.
pub fn run(
  plan: Plan,
  limits: Limits,
  options: Str,
  floor: Floor,
  log_path: Path,
  command_for: fn(Source) -> Command,
) {
  claim after Fleet.start returned _ { Soak.finish called } except [command_for]

  steps = schedule.steps(plan)
  sockets.receive_signals([:int, :term, :hup], signals => {
    var soak = Soak {
      fleet: Fleet.new(),
      log: Logbook.begin(log_path, floor, plan.seed, options, limits),
      signals,
      began: Clock.monotonic(),
    }

    for step in steps {
      if not soak.wait_for_turn(step) { break }
      match step.action {
        :start => soak.fleet.start(step.target, command_for, edit soak.log)
        :kill => soak.fleet.kill(step.target, edit soak.log)
        :pause => soak.fleet.pause(step.target, edit soak.log)
        :resume => soak.fleet.resume(step.target, edit soak.log)
      }
    }

    soak.wait_until(plan.duration)

    soak.resume_all()

    // The controller goes last, so that the vehicles can release their zones.
    soak.stop(soak.fleet.targets().filter(target => target != :controller))
    soak.stop(soak.fleet.targets())
    soak.finish()
  })
}

// The log only gets its last line once every child has been seen to end.
fn Soak.finish(edit self) {
  proved require every target: Target { not @fleet.has(target) }

  @log.add(:runner, :finish)
  @log.close()
}

// Waits until the children have done something, or for `limit`, and logs it.
fn Soak.collect(edit self, limit: Duration) {
  @log.flush()
  (_, signal) = tasks.race(() => @fleet.wait(), () => @signals.next(limit))
  @fleet.collect(edit @log)
  if signal is some(kind) {
    @log.add(:runner, :trouble("was stopped early by SIG{kind.name.upper_ascii()}"))
  }
}

// Logs trouble, once, if the floor has stood still for too long at any time until now.
fn Soak.check_idle(edit self) {
  if @has_stood_still { return }
  now = Clock.monotonic_micros()

  // An entry may still be in a pipe. Reading until all is quiet could take forever.
  for _ in 0..rounds_to_empty_a_pipe {
    if now > @log.idle_deadline() { @collect(0s) }
  }

  if now > @log.idle_deadline() {
    @has_stood_still = true
    @log.add(:runner, :trouble("saw no vehicle enter a zone for {@log.idle.limit}"))
  }
}

// This is `collect`, for the part of the run in which the vehicles have to keep moving.
fn Soak.watch(edit self, limit: Duration) {
  until_overdue = (@log.idle_deadline() + 1 - Clock.monotonic_micros()) * 1us
  @collect(min(limit, until_overdue))
  @check_idle()
}

fn Soak.wait_until(edit self, time: Duration) {
  while not @log.has_trouble and clock.since(@began) < time { @watch(time - clock.since(@began)) }
  @check_idle()  // If the runner is behind, it hasn't watched at all.
}

// On a busy machine a step may be late, but it's never skipped or taken out of order. Returns false
// if the run has to end.
fn Soak.wait_for_turn(edit self, step: Step) -> Bool {
  @wait_until(step.at)

  // Two controllers at once would be the runner's bug, and not theirs.
  while not @log.has_trouble and step.action == :start and @fleet.has(step.target) {
    @watch(forever)
  }

  not @log.has_trouble
}

fn Soak.resume_all(edit self) {
  claim @fleet.has_no_pauses()

  targets = @fleet.targets()
  for index, target in targets {
    invariant every other: Target {
      if @fleet.is_paused(other) { targets[index..].has(other) }
    }

    @fleet.resume(target, edit @log)
  }
}

fn Soak.stop(edit self, targets: [Target]) {
  proved require @fleet.has_no_pauses()
  claim @fleet.has_no_pauses()
  claim every target: Target {
    if @fleet.has(target) { (old @fleet).has(target) and not targets.has(target) }
  }

  for target in targets { @fleet.stop(target, edit @log) }
  while targets.any(target => @fleet.has(target)) { @collect(forever) }
}
