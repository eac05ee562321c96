// These tests run whole soaks in which grants are renewed. The built-in controller renews a ticket
// whenever it's asked for it again, so they only need a vehicle that keeps asking.
import io
import net
import sockets
import streams { LineReader }
import system
import tasks
import server/scenarios { CommandResult, run_command, write_file }
import /src/main
import ./machine { with_soak }
import ./outcome { log }

const floor = "dock 0 0 4 4\nramp 3 0 9 4"
const lease = 1s

type Renewer { id: Text, zone: Text, connection: net.Conn, replies: LineReader }

fn say(event: Str) {
  tasks.uncanceled(forever, () => io.write_stdout("{Clock.monotonic_micros()} {event}\n"))
}

fn Renewer.send(edit self, verb: Str, ticket: Int) -> Bool {
  @connection.add("{verb} {@id} {ticket} {@zone}\n") catch _ { return false }
  true
}

// Returns none if the controller has gone.
fn Renewer.is_granted(edit self) -> Bool? {
  if not (@connection.next_line(edit @replies) catch _ { false }) { return none }
  @replies.line().starts_with("granted")
}

// Stays for a lease and a half, and leaves at once if a renewal fails.
fn Renewer.stay(edit self, ticket: Int) {
  say("enter {@zone}")
  for _ in 0..6 {
    if tasks.sleep(lease / 4) is not :woke { break }
    if not @send("request", ticket) or @is_granted() != true { break }
  }

  say("exit {@zone}")
}

// Returns when the controller has gone.
fn Renewer.drive(edit self, edit ticket: Int) {
  while tasks.sleep(lease / 10) is :woke {
    ticket += 1
    if not @send("request", ticket) { return }
    if not (@is_granted() else return) { continue }
    @stay(ticket)

    // One more renewal crosses the release, so the controller grants a ticket that's already over.
    say("release {ticket} {@zone}")
    if not (@send("request", ticket) and @send("release", ticket)) { return }
    _ = @is_granted() else return
  }
}

fn renewing_vehicle() -> u8 {
  id = "{Env.args()[5]}"
  zone = if id.starts_with("v1.") { "dock" } else { "ramp" }
  _ = sockets.until_signal([:term], forever, () => {
    var ticket = 0
    while tasks.sleep(lease / 10) is :woke {
      connection = net.connect_at("out/controller.sock") catch _ { continue }
      var renewer = Renewer { id, zone, connection, replies: LineReader.new(system.no_limit) }
      renewer.drive(edit ticket)
    }
  })

  0
}

fn child(name: Str) -> u8 {
  if name != "renewer" { return main.main() }
  renewing_vehicle() catch e { panic("the vehicle failed: {e}") }
}

fn soak(options: Str) -> CommandResult {
  run_command(
    "run --out out --floor floor --vehicle renewer --vehicles 3 --duration 30s --lease {lease}"
      + " --max-downtime 300ms --controller-share 25 {options}"
  )
}

// Checks the run's log again, with only the first grant of each ticket.
fn check_without_renewals() -> CommandResult {
  var seen = Set<Text>(), released = Set<Text>(), kept = "", late_grants = 0
  for line in log().lines() {
    match line.words().list() {
      [_, vehicle, "release", ticket, _] => released.add("{vehicle} {ticket}")
      [_, _, "grant", vehicle, ticket, _, _] => {
        if released.has("{vehicle} {ticket}") { late_grants += 1 }
        if seen.has("{vehicle} {ticket}") { continue }
        seen.add("{vehicle} {ticket}")
      }
      else => {}
    }

    kept.add("{line}\n")
  }

  expect late_grants > 0
  write_file("out/run.log", kept)
  run_command("check out")
}

test "a controller that renews stays safe through kills, and only by its renewals" with scenarios {
  seed = each(1, 2, 3)
  with_soak(floor, child, () => {
    result = soak("--seed {seed}")
    expect result.exit_code == 0 and not result.stdout.contains(" 0 controller kills")
    expect check_without_renewals().stdout.starts_with("TRESPASS (seed {seed})")
  })
}

test "freeing a killed vehicle's renewed grant is caught, once for each pair of holds"
    with scenarios {
  with_soak(floor, child, () => {
    result = soak("--seed 1 --fault hasty")
    expect result.exit_code == 1 and result.stdout.ends_with(", 0 trespasses, 0 doubts\n")
    expect result.stdout.contains("It was killed at")

    // A hold that was split at its renewals would give the same pair another conflict.
    pairs = result.stdout.lines()
      .filter(line => line.starts_with("CONFLICT"))
      .map(line => copy line.cut_text(" held ").0)
    expect Set.of(pairs).size == pairs.size > 0
  })
}
