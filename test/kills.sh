#!/bin/sh
# Kills the real program just before each call that changes a temporary file, and so sees that file
# in every state. The folder has a default ACL that would let other users in.
set -eu
. "$(dirname "$0")/lib.sh"
require_acls
strace -o trace true 2> /dev/null || skip "it needs strace"
umask 000

# Nobody may read a temporary who can't read the file that it will become. That goes for an empty
# one too, since they could open it and wait.
expect_private() {
  case $1 in
    etc/.web.env.*) allowed=u:1234 ;;
    etc/.api.env.*) allowed=g:$(stat -c %g etc/api.env) ;;
    etc/map.json.rotations/*) allowed= ;;
    *) fail "$moment: $1 isn't a file that we know of" ;;
  esac
  readers=$(acl readers "$1")
  [ -z "$readers" ] || [ "$readers" = "$allowed" ] || fail "$moment: $1 may be read by $readers"
}

leftovers() {
  find etc -type f ! -name web.env ! -name api.env ! -name map.json ! -name reload
}

with_tokens=0
for call in fsetxattr fremovexattr fchown fchmod write pwrite64 rename renameat renameat2; do
  for count in $(seq 100); do
    moment="killed before $call number $count"
    make_services_with_acls
    chown 2345 etc/web.env 2> /dev/null || true
    chmod u+s,g+s etc/web.env
    before=$(acl show etc/web.env etc/api.env)
    code=0
    # The ? lets a machine lack that call.
    { strace -o trace -e "inject=?$call:error=EIO:signal=KILL:when=$count" \
      "$PROGRAM" rotate etc/map.json billing; } > out 2>&1 || code=$?
    after=$(acl show etc/web.env etc/api.env)
    [ "$after" = "$before" ] || fail "$moment: the permissions were $before, and are now $after"
    if [ "$code" = 0 ]; then break; fi
    [ "$code" = 137 ] || fail "$moment: it exited with $code: $(cat out)"

    expect_text etc/api.env "$(presented)"
    for file in $(leftovers); do
      expect_private "$file"
      case $call:$file in
        rename*:*/.*) if grep -q '[0-9a-f]\{64\}' "$file"; then with_tokens=$((with_tokens + 1)); fi ;;
      esac
    done

    expect_exit 0 "$PROGRAM" rotate etc/map.json billing
    expect_rotated
    [ -z "$(leftovers)" ] || fail "$moment: the restart left $(leftovers)"
  done
  [ "$code" = 0 ] || fail "a rotation makes more calls of $call than were tried"
done

[ "$with_tokens" = 5 ] \
  || fail "two saves of the journal and three of settings should leave 5 temporaries, not $with_tokens"
