# What the scripts in this folder share. It has no #! line, so it isn't run as a test.

# needs_python: skips the script on a machine that has no python3.
needs_python() {
  if ! command -v python3 > /dev/null; then
    echo "it needs python3" > "$SKIP_FILE"
    exit 0
  fi
}

# expect_exit CODE COMMAND...: runs the command, which has to exit with that code.
expect_exit() {
  expected_code=$1 actual_code=0
  shift
  "$@" || actual_code=$?
  if [ "$actual_code" != "$expected_code" ]; then
    echo "exited with $actual_code, and not $expected_code: $*" >&2
    exit 1
  fi
}

# wait_for TEST...: waits up to 30 seconds for the test to pass.
wait_for() {
  for _ in $(seq 300); do
    if "$@"; then return; fi
    sleep 0.1
  done
  echo "still not true: $*" >&2
  exit 1
}

# with_pid_file FILE COMMAND...: runs the command, with its process id in the file from the start.
with_pid_file() { sh -c 'echo $$ > "$1"; shift; exec "$@"' sh "$@"; }

# no_child_left FOLDER: passes if the run with `--out "$PWD/FOLDER"` has no child running. Each has
# that path on its command line. grep reads the path from its input, so that it can't find itself.
no_child_left() { ! printf '%s\n' "$PWD/$1" | grep -qsF -f - /proc/[0-9]*/cmdline; }
