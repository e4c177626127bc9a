#!/bin/sh
# Measures bad releases that look much like good ones.
set -eu
. "$(dirname "$0")/common.sh"
launches=32
mkdir auth proxy
build authd -fPIE -pie
cp authd auth/server
cp authd proxy/server

# The server exits at once, and its start script carries on.
measure 1 --save data.json ./authd fixed
measure 3 --baseline data.json sh -c 'false; sleep 600; true'
expect_output "^  it's compared with the baseline's authd, which has another name$"

measure 1 --baseline data.json ./authd code-fixed
expect_output '^Protection lost in authd:$'

measure 1 ./authd code-falls-back
expect_output '^  anonymous memory, r-xp, 4 KiB keeps returning to one address$'

# The two servers take turns to start first.
cat > both <<'END'
if [ -e turn ]; then
  rm turn
  auth/server code-low & proxy/server code-anywhere &
else
  : > turn
  proxy/server code-anywhere & auth/server code-low &
fi
wait
END

measure 1 --min-bits 13 sh both
expect_output '^auth/server: 32 observations$'
expect_output '^proxy/server: 32 observations$'
expect_output '^  anonymous memory, r-xp, 4 KiB moves in only 12 bits, under the minimum of 13$'
