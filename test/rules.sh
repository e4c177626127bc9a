#!/bin/sh
# Applies a team's rules to real builds.
set -eu
. "$(dirname "$0")/common.sh"
launches=8
build server -fPIE -pie

cat > rules <<'END'
accept server: anonymous memory at 0x* has the same address in every launch because SEC-12
same /*/ffi* (deleted)
END

measure 0 --rules rules ./server fixed
expect_output '0x200000000 has the same address in every launch \(accepted: SEC-12\)$'
expect_output '^  line 2: same /\*/ffi\* \(deleted\)$'
expect_output '^PASSED: but only with the accepted findings above.$'

# The sample keeps the real paths, so without the rules it's still in doubt.
measure 0 --rules rules --save sample.json ./server temporary-library
expect_output 'moves +8 +3 bits .* /\*/ffi\* \(deleted\)$'
if grep -qE '\*|SEC-12' sample.json; then echo "a rule was saved"; exit 1; fi
expect_exit 3 report sample.json

# The C library and the loader aren't one file, but the launches aren't wasted.
echo 'same /*' > too-wide
measure 2 --rules too-wide --save kept.json ./server
expect_output '^layout-moves: line 1 .*libc'
[ "$(wc -l < out)" = 1 ]
expect_exit 0 report kept.json

ln -s rules link
measure 2 --rules rules --save link ./server
expect_output 'would overwrite the rules file'
