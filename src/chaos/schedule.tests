const usual = Plan {
  seed: 42,
  vehicles: 36,
  duration: 1h,
  kill_every: 1s,
  max_downtime: 2s,
  controller_share: 5,
}

fn kills(plan: Plan) -> List<Step> { steps(plan).filter(step => step.action == :kill) }

// People keep seeds in bug reports, so a later version has to give this schedule too.
test "a seed always gives the same schedule" {
  plan = Plan { ..usual, vehicles: 3, duration: 6s, controller_share: 25 }
  expect steps(plan).map(step => "{step}") == [
    "0.000s start controller",
    "0.000s start v1",
    "0.000s start v2",
    "0.000s start v3",
    "0.168s kill v3",
    "2.018s start v3",
    "2.151s kill v3",
    "3.852s start v3",
    "5.275s kill v3",
  ]
}

test "another seed gives another schedule" {
  expect steps(usual) != steps(Plan { ..usual, seed: 43 })
}

test "a shorter run is the beginning of a longer one" (seed: u64) {
  short = steps(Plan { ..usual, seed, duration: 20s })
  expect short == steps(Plan { ..usual, seed, duration: 1m }).filter(step => step.at < 20s)
}

test "an hour kills every vehicle, and sometimes the controller" {
  all = kills(usual)
  expect 3400 <= all.size <= 3700
  expect 130 <= all.count(step => step.target == :controller) <= 220
  expect Set.of(all.map(step => step.target)).size == 37
}

test "the controller's share can be nothing or everything" {
  expect kills(Plan { ..usual, controller_share: 0 }).all(step => step.target != :controller)
  expect kills(Plan { ..usual, controller_share: 100 }).all(step => step.target == :controller)
}

test "starts and kills alternate, and a restart is never late, even at a frantic pace" (seed: u64) {
  plan = Plan {
    seed,
    vehicles: 2,
    duration: 60ms,
    kill_every: 1ms,
    max_downtime: 4ms,
    controller_share: 30,
  }

  var last = Map<Target, Step>(), now = 0s
  for step in steps(plan) {
    expect now <= step.at < plan.duration
    now = step.at
    match last.get(step.target) {
      none => expect step.action == :start and step.at == 0s
      some(before) => {
        expect step.action != before.action
        if step.action == :start { expect 1ms <= step.at - before.at <= 4ms }
      }
    }

    last[step.target] = step
  }

  expect last.size == 3
  expect last.all((_, step) => step.action == :start or step.at + 4ms >= plan.duration)
}
