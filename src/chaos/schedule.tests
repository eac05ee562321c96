const usual = Plan {
  seed: 42,
  vehicles: 36,
  duration: 1h,
  kill_every: 1s,
  max_downtime: 2s,
  controller_share: 5,
}

fn kills(plan: Plan) -> List<Step> { steps(plan).filter(step => step.action == :kill) }

// People keep seeds in bug reports, so a later version has to give this schedule too.
test "a seed always gives the same schedule" {
  plan = Plan { ..usual, vehicles: 3, duration: 6s, controller_share: 25 }
  expect steps(plan).map(step => "{step}") == [
    "0.000s start controller",
    "0.000s start v1",
    "0.000s start v2",
    "0.000s start v3",
    "0.168s kill v3",
    "2.018s start v3",
    "2.151s kill v3",
    "3.852s start v3",
    "5.275s kill v3",
  ]
}

test "another seed gives another schedule" {
  expect steps(usual) != steps(Plan { ..usual, seed: 43 })
}

test "a shorter run is the beginning of a longer one" (seed: u64) {
  short = steps(Plan { ..usual, seed, duration: 20s })
  expect short == steps(Plan { ..usual, seed, duration: 1m }).filter(step => step.at < 20s)
}

test "an hour kills every vehicle, and sometimes the controller" {
  all = kills(usual)
  expect 3400 <= all.size <= 3700
  expect 130 <= all.count(step => step.target == :controller) <= 220
  expect Set.of(all.map(step => step.target)).size == 37
}

test "the controller's share can be nothing or everything" {
  expect kills(Plan { ..usual, controller_share: 0 }).all(step => step.target != :controller)
  expect kills(Plan { ..usual, controller_share: 100 }).all(step => step.target == :controller)
}

test "starts and kills alternate, and a restart is never late, even at a frantic pace" (seed: u64) {
  plan = Plan {
    seed,
    vehicles: 2,
    duration: 60ms,
    kill_every: 1ms,
    max_downtime: 4ms,
    controller_share: 30,
  }

  var last = Map<Target, Step>(), now = 0s
  for step in steps(plan) {
    expect now <= step.at < plan.duration
    now = step.at
    match last.get(step.target) {
      none => expect step.action == :start and step.at == 0s
      some(before) => {
        expect step.action != before.action
        if step.action == :start { expect 1ms <= step.at - before.at <= 4ms }
      }
    }

    last[step.target] = step
  }

  expect last.size == 3
  expect last.all((_, step) => step.action == :start or step.at + 4ms >= plan.duration)
}

const freezing = Plan { ..usual, pausing: Pausing { pause_every: 1s, max_pause: 1s } }

test "an hour pauses every vehicle, and sometimes the controller, but only if that's asked for" {
  all = pauses(freezing)
  expect 3300 <= all.size <= 3600
  expect 120 <= all.count(pause => pause.target == :controller) <= 210
  expect Set.of(all.map(pause => pause.target)).size == 37
  expect pauses(usual).is_empty()
}

test "the controller's share aims the pauses too" {
  expect pauses(Plan { ..freezing, controller_share: 0 }).all(each => each.target != :controller)
  expect pauses(Plan { ..freezing, controller_share: 100 }).all(each => each.target == :controller)
}

// Steps often fall on the same millisecond here, and many pauses are cut short by kills.
fn frantic(seed: u64) -> Plan {
  Plan {
    seed,
    vehicles: 2,
    duration: 200ms,
    kill_every: 4ms,
    max_downtime: 3ms,
    controller_share: 30,
    pausing: Pausing { pause_every: 2ms, max_pause: 9ms },
  }
}

// A slow model of `pauses`, which makes the same draws and then goes through the run a millisecond
// at a time. A pause that the run doesn't end is given the time that was drawn for it.
fn model_pauses(plan: Plan) -> List<Pause> {
  pausing = plan.pausing else return []
  var rng = random.stream(plan.seed, -1), wanted = Map<Duration, Pause>(), from = 0s
  while from < plan.duration {
    from += 1ms * (1 + rng.below(2 * pausing.pause_every.ms() - 1))
    target = draw_target(edit rng, plan)
    to = from + 1ms * (1 + rng.below(pausing.max_pause.ms()))
    wanted[from] = Pause { target, from, to, ends_in_kill: false }
  }

  others = steps(Plan { ..plan, pausing: none })
  var found = List<Pause>(), running = Set<Target>()
  for ms in 0..plan.duration.ms() {
    now = 1ms * ms
    due = others.filter(step => step.at == now)
    if wanted.get(now) is some(pause)
        and running.has(pause.target)
        and due.all(step => step.target != pause.target) {
      found.push(pause)
      running.swap_remove(pause.target)
    }

    for edit pause in found {
      if pause.to >= now and due.has(Step { at: now, action: :kill, target: pause.target }) {
        pause = Pause { ..pause, to: now, ends_in_kill: true }
      }

      if pause.to == now { running.add(pause.target) }
    }

    for step in due {
      if step.action == :start {
        running.add(step.target)
      } else {
        running.swap_remove(step.target)
      }
    }
  }

  found
}

test "the pauses are those of a slow model" (seed: u64) {
  expect pauses(frantic(seed)) == model_pauses(frantic(seed))
}

test "a seed always gives the same pauses" {
  plan = Plan { ..freezing, vehicles: 3, duration: 6s, controller_share: 25 }
  expect steps(plan)[4..].map(step => "{step}") == [
    "0.168s kill v3",
    "0.490s pause v1",
    "0.576s resume v1",
    "1.216s pause v2",
    "1.413s resume v2",
    "2.018s start v3",
    "2.151s kill v3",
    "2.225s pause controller",
    "2.270s resume controller",
    "2.629s pause controller",
    "3.552s resume controller",
    "3.701s pause controller",
    "3.852s start v3",
    "4.093s resume controller",
    "5.275s kill v3",
    "5.577s pause v1",
    "5.967s resume v1",
  ]
}

test "pauses leave the kills and starts as they were" (seed: u64) {
  plan = frantic(seed)
  expect steps(plan).filter(step => step.action is :start | :kill)
    == steps(Plan { ..plan, pausing: none })
}

test "a shorter run with pauses is the beginning of a longer one" (seed: u64, cut: u8) {
  duration = 1ms * (1 + Int(cut))
  expect steps(Plan { ..frantic(seed), duration })
    == steps(Plan { ..frantic(seed), duration: 1s }).filter(step => step.at < duration)
}

test "only what's running is paused, and it's soon resumed or killed" (seed: u64) {
  var last = Map<Target, Step>()
  for step in steps(frantic(seed)) {
    if last.get(step.target) is some(before) {
      expect step.at > before.at
      match before.action {
        :start | :resume => expect step.action is :pause | :kill
        :pause => expect step.action is :resume | :kill and step.at - before.at <= 9ms
        :kill => expect step.action == :start
      }
    }

    last[step.target] = step
  }

  expect last.all((_, step) => step.action != :pause or step.at + 9ms >= 200ms)
}
