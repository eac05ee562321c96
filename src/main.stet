import cli
import error
import io
import checker/report
import records/floor as floors { Floor }

// Soak-tests a zone controller, by killing it and its vehicles at random and checking their logs.
type Command =
  | check(folder: cli.File)  // check the log of an earlier run

Command is cli.Cli

// The exit code if the command couldn't be carried out. A verdict has one of its own.
const failed: u8 = 2

fn parse_floor(text: Str, path: Path) -> Floor {
  floors.parse(text) catch e { fail error.other("{path.display()}: {e}") }
}

fn read_floor(path: Path) -> Floor { parse_floor(io.read_text(path), path) }

fn check(folder: Path) -> u8 {
  floor = read_floor("{folder}/floor.txt")
  var exit_code = failed
  io.with_stdout(write => {
    verdict = report.check(floor, each => io.reader("{folder}/run.log").each_line(each), write)
    exit_code = verdict.exit_code
  })

  exit_code
}

fn main() -> u8 {
  command = cli.read<Command>("soak") catch e { return cli.report(e) }
  {
    match command {
      :check(folder) => check(folder.path())
    }
  } catch e {
    io.report(failed, "soak: {e}")
  }
}
