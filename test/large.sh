#!/bin/sh
# Measures a process with nearly as many mappings as Linux allows, and one with many workers.
set -eu
. "$(dirname "$0")/common.sh"
build subject -fPIE -pie

expect_exit 0 measure -n 8 --save large.json ./subject huge-map
[ "$(grep -c '  moves  ' out)" -gt 50000 ]
expect_exit 3 report large.json --baseline large.json
expect_output 'it takes 32 observations'
expect_exit 3 report large.json --min-bits 64
expect_output 'it takes 32 observations to count bits'

# A rule with a great many stars, for every path and every finding.
stars=$(yes '*l' | head -n 100000 | tr -d '\n')
printf 'same /%s\naccept *: %s because no\n' "$stars" "$stars" > rules
expect_exit 3 report large.json --baseline large.json --rules rules
expect_output '^  line 2: accept'

expect_exit 0 measure -n 8 ./subject many-workers
expect_output '^subject: 8 observations, not counting 2,400 workers'
