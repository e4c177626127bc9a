# Helpers for the scripts, which run in an empty folder with the built tool in $PROGRAM.

if ! command -v cc > /dev/null || [ "$(cat /proc/sys/kernel/randomize_va_space)" != 2 ]; then
  echo "needs a C compiler, and full address randomization" > "$SKIP_FILE"
  exit 0
fi

# build NAME FLAG...
build() {
  name=$1
  shift
  cc -pthread -o "$name" "$(dirname "$0")/subject.c" "$@"
}

# Runs the tool, keeps all that it prints in the file "out", and checks its exit code.
expect_exit() {
  expected_code=$1
  shift
  code=0
  "$PROGRAM" "$@" > out 2>&1 || code=$?
  if [ "$code" != "$expected_code" ]; then
    echo "$*: expected exit code $expected_code, but got $code: $(cat out)"
    exit 1
  fi
}

# measure CODE ARGUMENT...
# It makes as many launches as the script has set in $launches, or else the tool's default.
measure() {
  expected=$1
  shift
  expect_exit "$expected" measure ${launches:+-n "$launches"} --settle 50ms "$@"
}

expect_output() {
  grep -qE -- "$1" out || { echo "expected '$1', but got: $(cat out)"; exit 1; }
}

is_any_running() {
  for pid in $(cat pids); do
    if [ -e "/proc/$pid" ]; then return 0; fi
  done

  return 1
}
