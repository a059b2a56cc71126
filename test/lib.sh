# Helpers for the scripts here. They run in an empty folder, with the built program in $PROGRAM.

fail() { echo "$*"; exit 1; }

# Runs a command, saves what it prints in the file out, and checks its exit code.
expect_exit() {
  expected=$1
  shift
  code=0
  "$@" > out 2>&1 || code=$?
  [ "$code" = "$expected" ] || fail "$*: expected exit code $expected, got $code: $(cat out)"
}

expect_text() { grep -qF -- "$2" "$1" || fail "expected '$2' in $1, but got: $(cat "$1")"; }

# Makes a caller and a receiver in etc/. Each one's reload check is ./reload, with this body.
make_services() {
  rm -rf etc
  mkdir etc
  printf 'PORT=80\nTOKEN=old-secret\n' > etc/web.env
  printf 'TOKENS=other-secret,old-secret\n' > etc/api.env
  chmod 600 etc/web.env
  chmod 640 etc/api.env
  printf '#!/bin/sh\n%s\n' "$1" > etc/reload
  chmod +x etc/reload
  cat > etc/map.json <<'END'
{"tokens": {"billing": {
  "callers": [{"file": "web.env", "key": "TOKEN", "reload": ["./reload", "web"]}],
  "receivers": [{"file": "api.env", "key": "TOKENS", "reload": ["./reload", "api"]}]
}}}
END
  chmod 644 etc/map.json
}

presented() { sed -n 's/^TOKEN=//p' etc/web.env; }

expect_rotated() {
  presented | grep -qx '[0-9a-f]\{64\}' || fail "the caller has no new token"
  [ "$(cat etc/api.env)" = "TOKENS=other-secret,$(presented)" ] || fail "the receiver's list is wrong"
}

skip() { echo "$*" > "$SKIP_FILE"; exit 0; }

acl() { python3 "$(dirname "$0")/acl.py" "$@"; }

require_acls() {
  touch probe
  acl set probe u::6,u:1234:4,g::0,m::4,o::0 2> /dev/null || skip "it needs python3 and ACLs"
}

# The same services, but user 1234 may read web.env and its group may not, while api.env has no ACL.
# Their folder's default ACL would open every new file to user 4321, group 8765 and everyone else.
make_services_with_acls() {
  make_services true
  acl set etc/web.env u::6,u:1234:4,g::0,m::4,o::0
  acl default etc u::7,u:4321:7,g::7,g:8765:7,m::7,o::5
}
