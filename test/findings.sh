#!/bin/sh
# Measures real builds whose faults are known.
set -eu
. "$(dirname "$0")/common.sh"
launches=8
build healthy -fPIE -pie
build no-pie -fno-PIE -no-pie
build stack-code -fPIE -pie -Wl,-z,execstack

measure 0 ./healthy workers
expect_output '^healthy: 8 observations, not counting 32 workers'
expect_output 'moves +8 +3 bits .* executable$'
expect_output '^PASSED'

# Without the wrapper's help, the program that it starts is measured too.
measure 1 sh -c './no-pie; true'
expect_output '^no-pie: 8 observations$'
expect_output '^  executable has the same address in every launch'

measure 1 ./healthy fixed
expect_output 'anonymous memory at 0x200000000 has the same address'
measure 1 ./healthy session-file
expect_output 'memory with a changing name at 0x200000000 has the same address in every launch'
measure 1 ./healthy writable-in-worker
expect_output 'anonymous memory is writable and executable'
measure 1 ./healthy mapped-twice
expect_output 'memfd:jit.* writable through a second mapping'
measure 1 ./stack-code
expect_output '\[stack\] is writable and executable'

# Some containers don't let a process turn its randomization off.
if setarch -R true 2> /dev/null; then
  measure 1 setarch -R ./healthy
  if grep -q '  moves  ' out; then echo "something moved: $(cat out)"; exit 1; fi
fi

# A saved sample gives the same report again, and doesn't keep the program's arguments.
measure 1 --save sample.json ./no-pie --password=swordfish
mv out first
expect_exit 1 report sample.json
diff first out
if grep -q swordfish sample.json; then echo "an argument was saved"; exit 1; fi

# A program that's found through PATH is never overwritten by its own sample.
mkdir bin
cp healthy bin/server
PATH="$PWD/bin:$PATH"
measure 2 --save bin/server server
cmp healthy bin/server
