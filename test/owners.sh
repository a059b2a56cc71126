#!/bin/sh
# A save keeps a file's owner and its whole mode, or else stops and leaves the file as it was.
set -eu
. "$(dirname "$0")/lib.sh"
umask 077
touch probe
{ chown 1234:1234 probe && setpriv --bounding-set=-chown true; } 2> /dev/null \
  || skip "it needs root and setpriv"

# Takes the exit code, a command, web.env's owner and mode, and what to run retoken with.
expect_kept() {
  wanted=$1 command=$2 owner=$3 mode=$4
  shift 4
  make_services '[ ! -e "$1.down" ]'
  if [ "$command" = undo ]; then
    touch etc/web.down
    expect_exit 1 "$PROGRAM" rotate etc/map.json billing
    rm etc/web.down
  fi

  chown "$owner" etc/web.env
  chmod "$mode" etc/web.env
  cp etc/web.env before
  expect_exit "$wanted" "$@" "$PROGRAM" "$command" etc/map.json billing
  now=$(stat -c '%u:%g %a' etc/web.env)
  [ "$now" = "$owner $mode" ] || fail "$* $command: $owner $mode became $now"
  [ -z "$(find etc -name '.*')" ] || fail "$* $command: a temporary file was left"
  expect_text etc/api.env "$(presented)"
  if [ "$wanted" = 1 ]; then
    expect_text out 'retoken: billing: web.env (TOKEN): '
    cmp before etc/web.env
  fi
}

expect_kept 1 rotate 1234:1234 600 setpriv --bounding-set=-chown
expect_kept 1 rotate 1234:1234 640 setpriv --bounding-set=-fowner
expect_kept 0 rotate 1234:1234 2640

for command in rotate undo; do
  for mode in 600 640 1660 2640 2750 4750 7771; do
    expect_kept 0 "$command" 1234:5678 "$mode"
    expect_kept 0 "$command" 0:0 "$mode" setpriv --bounding-set=-chown,-fowner,-fsetid
    for owner in 1234:5678 1234:0 0:5678; do
      expect_kept 1 "$command" "$owner" "$mode" setpriv --bounding-set=-chown
    done

    # A new file begins with mode 600, which only its owner can change.
    case $mode in 600) code=0 ;; *) code=1 ;; esac
    expect_kept "$code" "$command" 1234:5678 "$mode" setpriv --bounding-set=-fowner

    # For a stranger to the group, chmod drops the set-group-ID bit and says nothing.
    case $mode in [27]???) code=1 ;; *) code=0 ;; esac
    expect_kept "$code" "$command" 1234:5678 "$mode" setpriv --bounding-set=-fsetid
  done

  # The system may refuse for reasons of its own, or only pretend to obey.
  if strace -o trace true 2> /dev/null; then
    for fault in error=EDQUOT retval=0; do
      expect_kept 1 "$command" 1234:0 600 strace -o trace -e "inject=fchown,fchownat:$fault"
    done
  fi
done

# Nor is a file's ACL exchanged for its folder's default one, even where the mode would hide that.
require_acls
for file in etc/web.env etc/api.env; do
  make_services_with_acls
  chown 2345:2345 "$file"
  chmod 600 "$file"
  before=$(acl show "$file")
  expect_exit 1 setpriv --bounding-set=-fowner "$PROGRAM" rotate etc/map.json billing
  [ "$(acl show "$file")" = "$before" ] || fail "$before became $(acl show "$file")"
done
