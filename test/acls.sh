#!/bin/sh
# A settings file keeps its own ACL, and nothing that holds a token takes its folder's default one.
set -eu
. "$(dirname "$0")/lib.sh"
require_acls
umask 000

make_services_with_acls
touch etc/new
acl readers etc/new | grep -qx u:4321 || fail "the default ACL has no effect, so this shows nothing"

# The rotation stops at web's check, with both files saved and the journal still there.
before=$(acl show etc/web.env etc/api.env)
printf '#!/bin/sh\n[ "$1" != web ]\n' > etc/reload
expect_exit 1 "$PROGRAM" rotate etc/map.json billing
expect_text out 'web.env (TOKEN): its reload check exited with 1'
for path in etc/map.json.rotations etc/map.json.rotations/billing; do
  readers=$(acl readers "$path")
  [ -z "$readers" ] || fail "$path may be read by $readers"
done

printf '#!/bin/sh\n' > etc/reload
expect_exit 0 "$PROGRAM" rotate etc/map.json billing
expect_rotated
after=$(acl show etc/web.env etc/api.env)
[ "$after" = "$before" ] || fail "the permissions were $before, and are now $after"
[ "$(acl readers etc/web.env)" = u:1234 ] || fail "web.env has the wrong readers"
[ "$(acl readers etc/api.env)" = "g:$(stat -c %g etc/api.env)" ] || fail "api.env has the wrong readers"
