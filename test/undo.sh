#!/bin/sh
# Undos of real files: many services, a file of several megabytes, and a kill.
set -eu
. "$(dirname "$0")/lib.sh"
umask 077
count=${COUNT:-100}

services() {
  for n in $(seq "$count"); do
    echo "{\"file\": \"$1$n\", \"reload\": [\"test\", \"!\", \"-e\", \"$1$n.down\"]}"
  done | paste -s -d ,
}

# Every caller has a token of its own, and the rotation stops at the last of them.
for n in $(seq "$count"); do
  printf '  old-%s \r\n' "$n" > "c$n"
  seq "$count" | sed 's/^/old-/' > "r$n"
done
echo "{\"tokens\": {\"t\": {\"callers\": [$(services c)], \"receivers\": [$(services r)]}}}" > map.json
cksum c[0-9]* r[0-9]* > before
touch "c$count.down"
expect_exit 1 "$PROGRAM" rotate map.json t
rm "c$count.down"
if grep -q old- c[0-9]*; then fail "a caller wasn't switched"; fi
expect_exit 1 "$PROGRAM" status map.json
expect_text out 't: it can still be undone'
expect_exit 0 "$PROGRAM" undo map.json t
cksum c[0-9]* r[0-9]* | cmp - before
expect_exit 0 "$PROGRAM" status map.json

# Each command is killed by web's check, after web's save. The checks print the settings.
make_services 'cat "$1.env"; if [ "$1" = web ] && [ -e pid ]; then kill -s KILL "$(cat pid)"; fi'
seq 500000 | sed 's/.*/SETTING_&=value/' >> etc/web.env
describe() { stat -c '%n %F %a %u %g' etc/*.env; cksum etc/*.env; }
describe > before
for command in rotate undo; do
  expect_exit 137 sh -c 'echo $$ > etc/pid; exec "$PROGRAM" "$0" etc/map.json billing' "$command"
  rm etc/pid
done

expect_exit 1 "$PROGRAM" rotate etc/map.json billing
expect_text out 'run undo'
expect_exit 0 "$PROGRAM" undo etc/map.json billing
expect_text out 'billing: resuming the undo'
if grep -q -e secret -e '[0-9a-f]\{64\}' out; then fail "a token was printed"; fi
describe | cmp - before
[ -z "$(ls -A etc/map.json.rotations)" ] || fail "the journal isn't empty"
