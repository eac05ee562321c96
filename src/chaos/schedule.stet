// Decides from a seed who is killed and restarted, and when. The whole schedule is made before the
// run, so nothing that happens in the run can change it.
pub module

import random

pub type Target = controller | vehicle(Int)
pub type VehicleCount = Int where it >= 1
pub type Percent = Int where 0 <= it <= 100
pub type Span = Duration where it >= 1ms

pub data Plan {
  seed: u64,
  vehicles: VehicleCount,
  duration: Span,
  kill_every: Span,  // This is an average.
  max_downtime: Span,
  controller_share: Percent,
}

pub type Action = start | kill

// Times here count from the start of the run.
pub data Step { at: Duration, action: Action, target: Target }
data Outage { target: Target, from: Duration, to: Duration }

pub Target is Shown {
  fn text(self) -> Text {
    match self {
      :controller => "controller"
      :vehicle(number) => "v{number}"
    }
  }
}

// A whole number of milliseconds, from one to `most`.
fn draw_time(edit rng: random.Rng, most: Duration) -> Duration {
  require most >= 1ms
  claim 1ms <= result <= most

  Duration.from_ms(1 + rng.below(most.ms()))
}

fn draw_target(edit rng: random.Rng, plan: Plan) -> Target {
  if rng.below(100) < plan.controller_share { return :controller }
  :vehicle(1 + rng.below(plan.vehicles))
}

// Changing the order of the draws here would change what every recorded seed means.
fn outages(plan: Plan) -> List<Outage> uses nothing {
  claim every outage in result {
    0s < outage.from < plan.duration and outage.from <= outage.to
  }

  // Nothing is killed while it's down.
  claim every j in 0..result.size {
    every i in 0..j {
      if result[i].target == result[j].target { result[i].to < result[j].from }
    }
  }

  var rng = random.new(plan.seed), found = List<Outage>(), now = 0s
  var down_until = Map<Target, Duration>()
  loop {
    invariant every outage in found {
      down_until.get(outage.target) is some(time) and outage.to <= time
    }

    now += draw_time(edit rng, plan.kill_every * 2 - 1ms)
    if now >= plan.duration { return found }

    target = draw_target(edit rng, plan)
    to = now + draw_time(edit rng, plan.max_downtime)
    if down_until.get(target) is some(time) and now <= time { continue }
    down_until[target] = to
    found.push(Outage { target, from: now, to })
  }
}

// Returns the run's steps in order, beginning with a start of each process.
pub fn steps(plan: Plan) -> List<Step> uses nothing {
  var all: List<Step> = [Step { at: 0s, action: :start, target: :controller }]
  for number in 1..=plan.vehicles {
    all.push(Step { at: 0s, action: :start, target: :vehicle(number) })
  }

  for outage in outages(plan) {
    Outage { target, from, to } = outage
    all.push(Step { at: from, action: :kill, target })
    if to < plan.duration { all.push(Step { at: to, action: :start, target }) }
  }

  all.sort_by(step => step.at)
  all
}

pub Step is Shown {
  fn text(self) -> Text {
    "{@at.ms() / 1000}.{(@at.ms() % 1000).zero_pad(3)}s {@action.name} {@target}"
  }
}
