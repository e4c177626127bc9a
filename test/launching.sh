#!/bin/sh
# Launches real programs that are awkward to wait for or to stop.
set -eu
. "$(dirname "$0")/common.sh"
launches=8
build subject -fPIE -pie

for mode in plain workers daemon first-thread-exits; do
  measure 0 ./subject $mode
done

measure 0 cat
expect_exit 3 measure -n 1 ./subject ignores-term

expect_exit 2 measure ./missing
expect_output "couldn't be started"
expect_exit 2 measure --show-errors sh -c 'echo no config >&2; exit 4'
expect_output 'no config'
expect_output 'launch 1: the program exited with code 4'
expect_exit 2 measure ./subject fails-after-fork
expect_output 'exited with code 7'
expect_exit 2 measure --settle 900ms --timeout 1s ./subject restless
expect_output "didn't settle"

if is_any_running; then echo "a process was left running"; exit 1; fi

# A daemon doesn't outlive the tool, even if the tool is killed.
: > pids
"$PROGRAM" measure --settle 20s ./subject daemon &
tool=$!
for _ in $(seq 100); do [ -s pids ] || sleep 0.1; done
is_any_running
kill -KILL $tool
for _ in $(seq 100); do
  is_any_running || exit 0
  sleep 0.1
done

echo "a process outlived the tool"
exit 1
