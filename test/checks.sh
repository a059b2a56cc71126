#!/bin/sh
# Reload checks as real processes.
set -eu
. "$(dirname "$0")/lib.sh"

is_running() { [ -e "/proc/$1" ] && ! grep -q '^State:.*Z' "/proc/$1/status" 2> /dev/null; }

wait_until() {
  for _ in $(seq 300); do
    if eval "$1"; then return; fi
    sleep 0.1
  done
  fail "gave up waiting for: $1"
}

# A service that a check restarts outlives the rotation, and doesn't inherit its lock.
make_services 'if [ ! -e pid ]; then sleep 60 & echo $! > pid; fi'
expect_exit 0 "$PROGRAM" rotate etc/map.json billing
expect_exit 0 "$PROGRAM" rotate etc/map.json billing
is_running "$(cat etc/pid)" || fail "the service was killed"
kill "$(cat etc/pid)"

# It can print far more than a pipe holds after retoken has exited, whether its check confirmed or
# not. What reads that ends when the service does.
service='(for _ in $(seq 300); do [ -e go ] && break; sleep 0.1; done
  seq 200000 && seq 200000 >&2 && touch printed) &'
for code in 0 1; do
  make_services "if [ ! -e pipe ]; then readlink /proc/\$\$/fd/2 | tee pipe; $service fi; exit $code"
  expect_exit "$code" "$PROGRAM" rotate etc/map.json billing
  is_open() { ls -l /proc/[0-9]*/fd 2> /dev/null | grep -qF "$(cat etc/pipe)"; }
  is_open && [ ! -e etc/printed ] || fail "the service was killed or waited for"
  touch etc/go
  wait_until '[ -e etc/printed ] && ! is_open'
done

# Nor is one that never stops printing waited for.
make_services 'if [ ! -e pid ]; then timeout 60 yes & echo $! > pid; sleep 0.1; fi'
expect_exit 0 "$PROGRAM" rotate etc/map.json billing
is_running "$(cat etc/pid)" || fail "the service was killed or waited for"
kill "$(cat etc/pid)"

# A check confirms however much it prints, even with no room for that in a file.
make_services 'set -e; seq 3000000; head -c 200000000 /dev/zero >&2'
(ulimit -f 100; expect_exit 0 "$PROGRAM" rotate etc/map.json billing)
expect_rotated

# One that prints without end still times out.
make_services 'exec yes'
expect_exit 1 "$PROGRAM" rotate etc/map.json billing --timeout 1s
expect_text out 'its reload check timed out'

hang='if [ "$1" = web ] && [ ! -e pid ]; then sleep 60 & echo $! > pid; wait; fi'

# A check that times out is killed with all that it started.
make_services "$hang"
expect_exit 1 "$PROGRAM" rotate etc/map.json billing --timeout 3s
expect_text out 'web.env (TOKEN): its reload check timed out'
expect_text etc/api.env old-secret
wait_until '! is_running "$(cat etc/pid)"'

# So is one whose rotation is stopped, and a restart finishes with the same new token.
for signal in TERM KILL; do
  make_services "$hang"
  "$PROGRAM" rotate etc/map.json billing > /dev/null 2>&1 &
  rotation=$!
  wait_until '[ -s etc/pid ]'
  expect_exit 1 "$PROGRAM" rotate etc/map.json billing
  expect_text out 'another retoken is using this map'
  kill -s "$signal" "$rotation"
  wait "$rotation" || true
  wait_until '! is_running "$(cat etc/pid)"'

  token=$(presented)
  expect_text etc/api.env "old-secret,$token"
  expect_exit 0 "$PROGRAM" rotate etc/map.json billing
  expect_rotated
  [ "$(presented)" = "$token" ] || fail "the restart made another token"
done

# A check gets every word that the map gives it, untouched by any shell.
make_services 'if [ "$1" = web ]; then printf "<%s>" "$@" > words; fi'
sed -i 's/"web"]/"web", "a b", "", "$HOME;*", "--flag", "é", "last"]/' etc/map.json
expect_exit 0 "$PROGRAM" rotate etc/map.json billing
[ "$(cat etc/words)" = '<web><a b><><$HOME;*><--flag><é><last>' ] || fail "it got $(cat etc/words)"

make_services true
rm etc/reload
expect_exit 1 "$PROGRAM" rotate etc/map.json billing
expect_text out "its reload check couldn't be run: no such file or folder"
