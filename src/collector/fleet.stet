// The child processes of a run. Everything that they write, and everything that's done to them,
// goes in the log.
import children { Children }
import exec
import chaos/schedule { Target }
import records/events { Source, VehicleId }
import ./logbook { Logbook }
import ./output { Output }

// How long a child has to go, after a scheduled kill or the SIGTERM at the end of a run.
const grace = 5s

// A process outside the run may keep a child's streams open for good. So once a child has crashed
// or been killed, they're emptied and only read for this long. One that's stopped gets its whole
// grace, since it may be shutting down through that process.
const read_after = 100ms

// What the runner has done to a process.
type Fate = left_alone | paused | killed | stopped

type Process { output: Output, fate: Fate = :left_alone }

pub type Fleet {
  children: Children<Target>,
  // A process stays here until the last of its output has been read.
  processes: Map<Target, Process> = Map(),
  starts: Map<Target, Int> = Map(),
}

// The children aren't sent any input, so they need no room to queue it.
pub fn Fleet.new() -> Fleet { Fleet { children: Children.new(0) } }

pub fn Fleet.has(self, target: Target) -> Bool { @processes.has(target) }

pub fn Fleet.is_paused(self, target: Target) -> Bool { @processes.get(target)?.fate == :paused }

pub spec fn Fleet.has_no_pauses(self) -> Bool {
  every target: Target { not @is_paused(target) }
}

pub fn Fleet.targets(self) -> List<Target> { @processes.keys() }

pub fn Fleet.start(
  edit self,
  target: Target,
  command_for: fn(Source) -> Command,
  edit log: Logbook,
) {
  require not @has(target)

  @starts.increment(target)
  life = @starts[target]
  source: Source = match target {
    :controller => :controller(life)
    :vehicle(number) => :vehicle(VehicleId { number, life })
  }

  log.add(source, :start)
  @processes[target] = Process { output: Output.new(source, Clock.monotonic_micros()) }
  options = exec.Start {
    output: :pipe,
    error: :pipe,
    // The child may be a script, and whatever it started has to die with it.
    group: :tree(0s),
  }

  stop = exec.StopOptions { grace, read_after }
  if not @children.add(target, exec.start(command_for(source), options), stop: stop) {
    panic("a target has one process at a time")
  }
}

// `Children` only knows what it saw in its last wait, which may be long ago, so this asks the
// system. A child that has gone keeps its fate, and `collect` reports that it ended by itself.
fn Fleet.running_child(self, target: Target) -> exec.ChildId? {
  child = try @children.child(target)
  if Exec.has_ended(child) { none } else { child }
}

// Sends SIGKILL, so the process gets no chance to release anything.
pub fn Fleet.kill(edit self, target: Target, edit log: Logbook) {
  // Any other signal could reach a program that has left the child's group, and warn it.
  claim before Exec.signal(_, kind, _) { kind == :kill }
  claim before Exec.signal(child, _, _) { last Exec.has_ended(child) returned false }

  child = @running_child(target) else return
  edit process = @processes[target]
  process.fate = :killed
  log.add(process.output.source, :kill)
  if Exec.signal(child, :kill, true) is :failed(e) {
    log.add(process.output.source, :trouble("couldn't be killed: {e}"))
  }

  @children.set_time_limit(target, grace)  // This limits the wait for it to go.
}

// Freezes the child's process group. The line comes after the signal, and a resume's comes before
// it, so that the log never shows a pause as longer than it was.
pub fn Fleet.pause(edit self, target: Target, edit log: Logbook) {
  claim before Exec.signal(_, kind, is_to_group) { kind == :stop and is_to_group }

  child = @running_child(target) else return
  edit process = @processes[target]
  process.fate = :paused
  sent = Exec.signal(child, :stop, true)
  log.add(process.output.source, :pause)
  if sent is :failed(e) {
    log.add(process.output.source, :trouble("couldn't be paused: {e}"))
  }
}

// Does nothing unless the process is paused.
pub fn Fleet.resume(edit self, target: Target, edit log: Logbook) {
  claim before Exec.signal(_, kind, is_to_group) { kind == :cont and is_to_group }
  claim every other: Target {
    @is_paused(other) == (other != target and (old self).is_paused(other))
  }

  if not @is_paused(target) { return }
  edit process = @processes[target]
  process.fate = :left_alone
  log.add(process.output.source, :resume)
  if @children.child(target) is some(child) and Exec.signal(child, :cont, true) is :failed(e) {
    log.add(process.output.source, :trouble("couldn't be resumed: {e}"))
  }
}

// Asks the process to end, unless it's ending already.
pub fn Fleet.stop(edit self, target: Target, edit log: Logbook) {
  // A frozen child couldn't act on its SIGTERM, or answer one that does.
  proved require @has_no_pauses()
  claim @has_no_pauses()
  claim before Children.stop(_, _) { last Exec.has_ended returned false }

  if @processes[target].fate != :left_alone or @running_child(target) is none { return }
  edit process = @processes[target]
  process.fate = :stopped
  log.add(process.output.source, :stop)
  @children.stop(target)
}

// Waits until there's something to collect. Canceling this loses nothing.
pub fn Fleet.wait(edit self) { @children.wait() }

pub fn Fleet.collect(edit self, edit log: Logbook) {
  claim every target: Target {
    if @has(target) { (old self).has(target) }
  }

  claim if (old self).has_no_pauses() { @has_no_pauses() }

  now = Clock.monotonic_micros()
  while @children.next() is some(event) {
    match take event {
      :output(target, bytes) =>
        log.add_all(@processes[target].output.add(:output, bytes, now, log.floor))
      :error(target, bytes) =>
        log.add_all(@processes[target].output.add(:error, bytes, now, log.floor))
      :exited(target, result) => @bury(target, result, edit log)
      :writable(_) => {}
    }
  }

  log.flush()
}

fn Fleet.bury(edit self, target: Target, result: exec.RunResult, edit log: Logbook) {
  var process = @processes.swap_remove(target) else panic("a child exits once")
  source = process.output.source
  status = own_status(result)
  log.add_all(process.output.finish(status is :killed(_), Clock.monotonic_micros(), log.floor))
  log.add(source, :end(describe(status)))
  if trouble(process.fate, status) is some(what) {
    log.add(source, :trouble("{what} ({describe(status)})"))
  }
}

// How the process itself ended. The plain status only says that it was being stopped.
fn own_status(result: exec.RunResult) -> exec.ExitStatus {
  match result.stop_result {
    some(:exited(code)) => :exited(code)
    some(:killed(signal)) => :killed(signal)
    some(:gone | :timed_out) | none => result.status
  }
}

table trouble(fate: Fate, status: exec.ExitStatus) -> Str? {
  :killed  | :killed(9)                  => none
  :stopped | :exited(_) or :killed(_)    => none
  _        | :exited(_) or :killed(_)    => "ended by itself"
  _        | :not_runnable or :failed(_) => "couldn't be started"
  _        | _                           => "may still be running"
}

fn describe(status: exec.ExitStatus) -> Text {
  match status {
    :exited(code) => "exit code {code}"
    :killed(signal) => "signal {signal}"
    :not_runnable => "it isn't a program"
    :failed(e) => "{e}"
    :needs_terminal => "it needed the terminal"
    :timed_out | :too_large | :canceled => "it wasn't seen to end"
  }
}
