#!/bin/sh
# What a rotation does to real files.
set -eu
. "$(dirname "$0")/lib.sh"
umask 000

# Links, owners and modes are kept, and a check that prints the settings leaks nothing.
make_services 'cat "$1.env"; cat "$1.env" >&2'
mv etc/api.env etc/real.env
ln -s real.env etc/api.env
if [ "$(id -u)" = 0 ]; then chown 1234:5678 etc/real.env 2> /dev/null || true; fi
before=$(stat -c '%n %F %a %u %g' etc/*.env)
expect_exit 0 "$PROGRAM" rotate etc/map.json billing
expect_rotated
[ "$(stat -c '%n %F %a %u %g' etc/*.env)" = "$before" ] || fail "a file's metadata changed"
if grep -q -e secret -e "$(presented)" out; then fail "a token was printed"; fi
expect_exit 0 "$PROGRAM" status etc/map.json

# A named pipe is refused, and not waited for.
make_services true
rm etc/api.env
mkfifo -m 600 etc/api.env
expect_exit 1 "$PROGRAM" rotate etc/map.json billing
expect_text out "isn't a regular file"

# No file is created open to anyone else, even for a moment, whatever the umask is.
if strace -o trace true 2> /dev/null; then
  make_services true
  expect_exit 0 strace -f -o trace -e trace=%file "$PROGRAM" rotate etc/map.json billing
  grep -e O_CREAT -e O_TMPFILE trace | grep -v /dev/null > created
  [ "$(wc -l < created)" -ge 5 ] || fail "expected two saves of the journal and three of settings"
  if grep -v '[ =]0600' created; then fail "a file was created with a wider mode"; fi
fi
