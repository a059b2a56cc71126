#!/bin/sh
# A deployment points the map's link at a new copy, in another folder, while a rotation is stopped.
set -eu
. "$(dirname "$0")/lib.sh"
umask 022

for journal in ../../var/state "$PWD/var/state"; do
  make_services true
  rm -rf releases var up
  mkdir -p releases/1 releases/2
  cat > releases/1/map.json <<END
{"journal": "$journal", "tokens": {"billing": {
  "callers": [{"file": "../../etc/web.env", "key": "TOKEN", "reload": ["test", "-e", "../../up"]}],
  "receivers": [{"file": "../../etc/api.env", "key": "TOKENS", "reload": ["true"]}]
}}}
END
  ln -sf releases/1/map.json map.json
  expect_exit 1 "$PROGRAM" rotate map.json billing
  [ "$(stat -c %a var/state var/state/billing | paste -s -d ' ')" = '700 600' ] || fail "it's open"
  token=$(presented)

  cp releases/1/map.json releases/2/
  ln -sf releases/2/map.json map.json
  rm -r releases/1
  touch up
  expect_exit 1 "$PROGRAM" status map.json
  expect_text out 'a rotation stopped at phase 3'

  chmod o+w releases/2/map.json
  expect_exit 2 "$PROGRAM" rotate map.json billing
  expect_text out releases/2/map.json
  chmod o-w releases/2/map.json

  expect_exit 0 "$PROGRAM" rotate map.json billing
  expect_rotated
  [ "$(presented)" = "$token" ] || fail "the restart made another token"
  expect_exit 0 "$PROGRAM" status map.json
done
