// Decides from a seed who is killed, restarted, paused and resumed, and when. The whole schedule is
// made before the run, so nothing that happens in the run can change it.
pub module

import random

pub type Target = controller | vehicle(Int)
pub type VehicleCount = Int where 1 <= it <= 1000
pub type Percent = Int where 0 <= it <= 100
pub type Span = Duration where it >= 1ms

pub data Plan {
  seed: u64,
  vehicles: VehicleCount,
  duration: Span,
  kill_every: Span,  // This is an average.
  max_downtime: Span,
  controller_share: Percent,
  pausing: Pausing? = none,
}

pub data Pausing {
  pause_every: Span,  // This is an average too.
  max_pause: Span,
}

pub type Action = start | kill | pause | resume

// Times here count from the start of the run.
pub data Step { at: Duration, action: Action, target: Target }
data Outage { target: Target, from: Duration, to: Duration }
data Pause { target: Target, from: Duration, to: Duration, ends_in_kill: Bool }

pub Target is Shown {
  fn text(self) -> Text {
    match self {
      :controller => "controller"
      :vehicle(number) => "v{number}"
    }
  }
}

// A whole number of milliseconds, from one to `most`.
fn draw_time(edit rng: random.Rng, most: Duration) -> Duration {
  require most >= 1ms
  claim 1ms <= result <= most

  Duration.from_ms(1 + rng.below(most.ms()))
}

spec fn is_in_plan(target: Target, plan: Plan) -> Bool {
  target is not :vehicle(number) or 1 <= number <= plan.vehicles
}

fn draw_target(edit rng: random.Rng, plan: Plan) -> Target {
  claim is_in_plan(result, plan)

  if rng.below(100) < plan.controller_share { return :controller }
  :vehicle(1 + rng.below(plan.vehicles))
}

// Changing the order of the draws here would change what every recorded seed means.
fn outages(plan: Plan) -> List<Outage> uses nothing {
  claim every outage in result {
    0s < outage.from < plan.duration
      and outage.from < outage.to <= outage.from + plan.max_downtime
      and is_in_plan(outage.target, plan)
  }

  // Nothing is killed while it's down.
  claim every j in 0..result.size {
    every i in 0..j {
      if result[i].target == result[j].target { result[i].to < result[j].from }
    }
  }

  var rng = random.new(plan.seed), found = List<Outage>(), now = 0s
  var down_until = Map<Target, Duration>()
  loop {
    invariant every outage in found {
      down_until.get(outage.target) is some(time) and outage.to <= time
    }

    now += draw_time(edit rng, plan.kill_every * 2 - 1ms)
    if now >= plan.duration { return found }

    target = draw_target(edit rng, plan)
    to = now + draw_time(edit rng, plan.max_downtime)
    if down_until.get(target) is some(time) and now <= time { continue }
    down_until[target] = to
    found.push(Outage { target, from: now, to })
  }
}

fn Target.key(self) -> (Bool, Int) {
  if self is :vehicle(number) { (true, number) } else { (false, 0) }
}

fn Outage.key(self) -> ((Bool, Int), Duration) { (@target.key(), @to) }

// The outage that the target is in at `time`, or else its next one.
fn next_outage(sorted: [Outage], target: Target, time: Duration) -> Outage? {
  proved require sorted.sorted((a, b) => a.key() < b.key())
  claim if result is some(next) {
    sorted.has(next) and next.target == target and time <= next.to
  }

  claim every other in sorted {
    if other.target == target and time <= other.to { result is some(next) and next.to <= other.to }
  }

  outage = try sorted.get(sorted.partition_point(each => each.key() < (target.key(), time)))
  if outage.target == target { outage } else { none }
}

// The process is up from before the pause begins until it ends, which may be with the outage's
// kill.
spec fn is_clear_of(pause: Pause, outage: Outage) -> Bool {
  outage.target != pause.target
    or outage.to < pause.from
    or pause.to < outage.from
    or (pause.ends_in_kill and pause.to == outage.from)
}

spec fn fits_between(pause: Pause, down: [Outage]) -> Bool {
  (every outage in down { is_clear_of(pause, outage) })
    and (not pause.ends_in_kill
      or any outage in down { outage.target == pause.target and outage.from == pause.to })
}

// The kills are drawn from a seed's stream 0, and each built-in vehicle has that of its number.
const pause_stream = -1

// Pauses give way to the kills and restarts. As with those, the order of the draws mustn't change.
fn pauses(plan: Plan) -> List<Pause> uses nothing {
  claim every pause in result {
    plan.pausing is some(pausing)
      and 0s < pause.from < plan.duration
      and pause.from < pause.to <= pause.from + pausing.max_pause
      and is_in_plan(pause.target, plan)
  }

  // Nothing is paused while it's down or paused.
  claim every pause in result { fits_between(pause, outages(plan)) }
  claim every j in 0..result.size {
    every i in 0..j {
      if result[i].target == result[j].target { result[i].to < result[j].from }
    }
  }

  pausing = plan.pausing else return []
  down = outages(plan).sorted_by(outage => outage.key())
  var rng = random.stream(plan.seed, pause_stream), found = List<Pause>(), now = 0s
  var paused_until = Map<Target, Duration>()
  loop {
    invariant every pause in found { fits_between(pause, down) }
    invariant every pause in found {
      paused_until.get(pause.target) is some(time) and pause.to <= time
    }

    now += draw_time(edit rng, pausing.pause_every * 2 - 1ms)
    if now >= plan.duration { return found }

    target = draw_target(edit rng, plan)
    to = now + draw_time(edit rng, pausing.max_pause)
    if paused_until.get(target) is some(time) and now <= time { continue }

    var pause = Pause { target, from: now, to, ends_in_kill: false }
    if next_outage(down, target, now) is some(outage) and outage.from <= to {
      if outage.from <= now { continue }
      pause = Pause { ..pause, to: outage.from, ends_in_kill: true }
    }

    paused_until[target] = pause.to
    found.push(pause)
  }
}

spec fn is_first_start(step: Step, plan: Plan) -> Bool {
  step.at == 0s and step.action == :start and is_in_plan(step.target, plan)
}

spec fn is_step_of(step: Step, outage: Outage) -> Bool {
  step.target == outage.target
    and ((step.action == :kill and step.at == outage.from)
      or (step.action == :start and step.at == outage.to))
}

spec fn is_step_of_pause(step: Step, pause: Pause) -> Bool {
  step.target == pause.target
    and ((step.action == :pause and step.at == pause.from)
      or (step.action == :resume and step.at == pause.to and not pause.ends_in_kill))
}

// The outage has its kill, and its restart unless the run is over by then.
spec fn is_carried_out(outage: Outage, all: [Step], plan: Plan) -> Bool {
  all.has(Step { at: outage.from, action: :kill, target: outage.target })
    and (outage.to >= plan.duration
      or all.has(Step { at: outage.to, action: :start, target: outage.target }))
}

// The pause has its step, and its resume unless the process is killed or the run is over by then.
spec fn is_pause_carried_out(pause: Pause, all: [Step], plan: Plan) -> Bool {
  all.has(Step { at: pause.from, action: :pause, target: pause.target })
    and (pause.ends_in_kill
      or pause.to >= plan.duration
      or all.has(Step { at: pause.to, action: :resume, target: pause.target }))
}

// No process has two steps at one time, so their order never depends on how ties are sorted.
spec fn has_no_ties(all: [Step]) -> Bool {
  every j, b in all {
    every a in all[..j] { a.target != b.target or a.at != b.at }
  }
}

// Returns the run's steps in order, beginning with a start of each process.
pub fn steps(plan: Plan) -> List<Step> uses nothing {
  claim result.sorted((a, b) => a.at < b.at) and has_no_ties(result)
  claim every step in result { 0s <= step.at < plan.duration }

  // No plan can swamp the machine with vehicles.
  claim every step in result { step.target is not :vehicle(number) or 1 <= number <= 1000 }

  // The steps are the first starts and those of the outages and the pauses, and no others.
  claim every target: Target {
    if is_in_plan(target, plan) { result.has(Step { at: 0s, action: :start, target }) }
  }

  claim every outage in outages(plan) { is_carried_out(outage, result, plan) }
  claim every pause in pauses(plan) { is_pause_carried_out(pause, result, plan) }
  claim every step in result {
    is_first_start(step, plan)
      or (any outage in outages(plan) { is_step_of(step, outage) })
      or any pause in pauses(plan) { is_step_of_pause(step, pause) }
  }

  var all: List<Step> = [Step { at: 0s, action: :start, target: :controller }]
  for index in 0..plan.vehicles {
    invariant all.size == index + 1
    invariant every i, step in all {
      step
        == Step { at: 0s, action: :start, target: if i == 0 { :controller } else { :vehicle(i) } }
    }

    all.push(Step { at: 0s, action: :start, target: :vehicle(index + 1) })
  }

  prove every number in 1..=plan.vehicles { all[number].target == :vehicle(number) }
  prove all[0].target == :controller
  drawn = outages(plan)
  for index, outage in drawn {
    invariant has_no_ties(all)
    invariant every step in all { 0s <= step.at < plan.duration }
    invariant every target: Target {
      if is_in_plan(target, plan) { all.has(Step { at: 0s, action: :start, target }) }
    }

    invariant every done in drawn[..index] { is_carried_out(done, all, plan) }
    invariant every step in all {
      is_first_start(step, plan) or any done in drawn[..index] { is_step_of(step, done) }
    }

    Outage { target, from, to } = outage
    all.push(Step { at: from, action: :kill, target })
    if to < plan.duration { all.push(Step { at: to, action: :start, target }) }
  }

  spec without_pauses = all
  paused = pauses(plan)
  for index, pause in paused {
    invariant has_no_ties(all)
    invariant every step in all { 0s <= step.at < plan.duration }
    invariant every step in without_pauses { all.has(step) }
    invariant every done in paused[..index] { is_pause_carried_out(done, all, plan) }
    invariant every step in all {
      without_pauses.has(step) or any done in paused[..index] { is_step_of_pause(step, done) }
    }

    Pause { target, from, to, ends_in_kill } = pause
    all.push(Step { at: from, action: :pause, target })
    if to < plan.duration and not ends_in_kill {
      all.push(Step { at: to, action: :resume, target })
    }
  }

  all.sort_by(step => step.at)
  all
}

// The harm: nothing is killed before it's started, nor started or killed twice in a row.
pub proof fn starts_and_kills_alternate(plan: Plan, i: Int, j: Int) {
  spec all = steps(plan)
  claim if 0 <= j < all.size and all[j].action == :kill {
    any step in all[..j] { step.target == all[j].target and step.action == :start }
  }

  claim if 0 <= i < j < all.size
      and all[i].target == all[j].target
      and all[i].action == all[j].action
      and all[j].action is :start | :kill {
    any step in all[i + 1..j] {
      step.target == all[j].target
        and step.action is :start | :kill
        and step.action != all[j].action
    }
  }
}

// A seed gives the same kills and starts, at the same times, with or without pauses.
pub proof fn pauses_move_no_kill_or_start(plan: Plan, step: Step) {
  require step.action is :start | :kill
  claim steps(plan).has(step) == steps(Plan { ..plan, pausing: none }).has(step)
}

// The harm: a schedule never asks for what the checker would doubt, or starts a frozen process.
pub proof fn only_what_runs_is_paused(plan: Plan, i: Int, j: Int) {
  spec all = steps(plan)
  claim if 0 <= j < all.size and all[j].action is :pause | :resume {
    any step in all[..j] { step.target == all[j].target }
  }

  claim if 0 <= i < j < all.size
      and all[i].target == all[j].target
      and every step in all[i + 1..j] { step.target != all[j].target } {
    match all[j].action {
      :pause => all[i].action is :start | :resume
      :resume => all[i].action == :pause
      :start => all[i].action == :kill
      :kill => all[i].action != :kill
    }
  }
}

pub Step is Shown {
  fn text(self) -> Text {
    "{@at.ms() / 1000}.{(@at.ms() % 1000).zero_pad(3)}s {@action.name} {@target}"
  }
}
