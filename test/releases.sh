#!/bin/sh
# Compares real builds, as a release team would.
set -eu
. "$(dirname "$0")/common.sh"
build server-1.0 -fPIE -pie
build server-1.1 -fPIE -pie -O2
build server-1.2 -fno-PIE -no-pie
echo secret > keys

measure 0 --save 1.0.json ./server-1.0 file-anywhere
measure 0 --baseline 1.0.json ./server-1.1 file-anywhere
expect_output '^PASSED: no protection was lost'

measure 1 --baseline 1.0.json ./server-1.1 file-low
expect_output '/keys no longer moves in bits 24-'

# Twelve bits pass, unless there's a minimum. It isn't saved, and a baseline is held to it too.
measure 1 -n 32 --min-bits 13 --save low.json ./server-1.1 file-low
expect_output '/keys moves in only 12 bits, under the minimum of 13$'
expect_exit 0 report low.json
expect_exit 0 report low.json --min-bits 12
expect_exit 0 report low.json --min-bits 13 --baseline low.json

measure 1 --baseline 1.0.json ./server-1.2 file-anywhere
expect_output '^Protection lost in server-1.2:'
expect_output '^  executable has the same address in every launch'

measure 0 -n 32 --save code.json ./server-1.0 code-anywhere
measure 1 -n 32 --baseline code.json ./server-1.1 code-low
expect_output '^  the lowest anonymous code no longer moves in bits '

measure 1 -n 8 --save jit.json ./server-1.0 jit
measure 1 -n 8 --baseline jit.json ./server-1.1 two-jits
expect_output '^  anonymous memory is writable and executable: 2 mappings, up from 1$'

measure 1 -n 8 --save temporary.json ./server-1.0 temporary-code
measure 3 -n 8 --baseline temporary.json ./server-1.0 temporary-code
expect_output '/ffi.* \(deleted\) is executable, and writable through a second mapping$'
