#!/bin/sh
# Many services, and a settings file of several megabytes.
set -eu
. "$(dirname "$0")/lib.sh"
umask 077
count=${COUNT:-100}

services() {
  for n in $(seq "$count"); do
    echo "{\"file\": \"$1$n\", \"reload\": [\"true\"]}"
    echo old-secret > "$1$n"
  done | paste -s -d ,
}

echo "{\"tokens\": {\"t\": {\"callers\": [$(services c)], \"receivers\": [$(services r)]}}}" > map.json
expect_exit 0 "$PROGRAM" rotate map.json t
[ "$(cat c[0-9]* r[0-9]* | uniq -c | tr -d ' ')" = "$((count * 2))$(cat c1)" ] || fail "the files differ"
[ "$(cat c1)" != old-secret ] || fail "nothing was rotated"
expect_exit 0 "$PROGRAM" status map.json

make_services true
seq 500000 | sed 's/.*/SETTING_&=value/' > filler
cat filler >> etc/web.env
expect_exit 0 "$PROGRAM" rotate etc/map.json billing
expect_rotated
tail -n +3 etc/web.env | cmp - filler
