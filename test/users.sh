#!/bin/sh
# Checks that become another user, and open their streams again by name.
set -eu
. "$(dirname "$0")/lib.sh"
PATH=$PATH:/usr/sbin:/sbin
runuser -u nobody -- true 2> /dev/null || skip "it needs root and runuser"

as_nobody() { printf 'runuser -u nobody -- sh -ec "%s"' "$1"; }

for stream in stdout stderr; do
  make_services "$(as_nobody "echo reloaded > /dev/$stream")"
  expect_exit 0 "$PROGRAM" rotate etc/map.json billing
  expect_rotated
done
