#!/bin/sh
# Checks that become another user, and open their streams again by name.
set -eu
. "$(dirname "$0")/lib.sh"
PATH=$PATH:/usr/sbin:/sbin
runuser -u nobody -- true 2> /dev/null || skip "it needs root and runuser"

as_nobody() { printf 'runuser -u nobody -- sh -ec "%s"' "$1"; }

for stream in stdout stderr; do
  make_services "$(as_nobody "echo reloaded > /dev/$stream")"
  expect_exit 0 "$PROGRAM" rotate etc/map.json billing
  expect_rotated
done

# Whoever the check is, and however it names its stream, the verdict and the report are the same.
for user in root nobody; do
  for name in /dev/stdout /dev/stderr /dev/fd/1 /proc/self/fd/2; do
    for write in '>' '>>'; do
      check="set -e; echo one; runuser -u $user -- sh -ec 'echo two $write $name'; echo three >&2"
      make_services "$check; [ \$1 = api ]"
      for command in rotate undo; do
        expect_exit 1 "$PROGRAM" "$command" etc/map.json billing
        expect_text out 'retoken: billing: web.env (TOKEN): its reload check exited with 1'
        [ "$(grep '^  |' out | tr -d ' \n')" = '|one|two|three' ] || fail "$check: $(cat out)"
      done
    done
  done
done

# But that user can't read what the rest of the check prints, which may have tokens.
make_services "! $(as_nobody 'true < /dev/stdout')"
expect_exit 0 "$PROGRAM" rotate etc/map.json billing
