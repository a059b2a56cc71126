#!/bin/sh
# What's shown of a failed check's output. The first eight are the owner's cases.
set -eu
. "$(dirname "$0")/lib.sh"
umask 077

# Makes web.env and api.env, with these scripts as their checks.
make_checks() {
  rm -rf map.json.rotations
  echo 'BILLING_TOKEN=qZ7kX9wV4j' > web.env
  echo 'ACCEPTED=Hy5Bq8Jz2c,qZ7kX9wV4j' > api.env
  printf '%s\n' "$1" > web.sh
  printf '%s\n' "${2:-echo 'api reloaded'}" > api.sh
  cat > map.json <<'END'
{"tokens": {"billing": {
  "callers": [{"file": "web.env", "key": "BILLING_TOKEN", "reload": ["sh", "web.sh"]}],
  "receivers": [{"file": "api.env", "key": "ACCEPTED", "reload": ["sh", "api.sh"]}]
}}}
END
}

# Takes the exit code, all of standard output, all of standard error, a command and its options.
expect_report() {
  expected=$1 stdout=$2 stderr=$3 command=$4
  shift 4
  code=0
  "$PROGRAM" "$command" map.json billing "$@" > stdout 2> stderr || code=$?
  [ "$code" = "$expected" ] || fail "expected exit code $expected, got $code: $(cat stderr)"
  { [ -z "$stdout" ] || printf '%s\n' "$stdout"; } | diff - stdout
  { [ -z "$stderr" ] || printf '%s\n' "$stderr"; } | diff - stderr
}

repeat() { for _ in $(seq "$2"); do printf %s "$1"; done; }

added='billing: api.env (ACCEPTED): new token added, and reloaded'
web='retoken: billing: web.env (BILLING_TOKEN): its reload check'
api='retoken: billing: api.env (ACCEPTED): its reload check'

make_checks "echo 'reading the settings'; echo 'line 2: unknown setting' >&2
echo 'reload failed'; exit 3"
report="$web exited with 3
  | reading the settings
  | line 2: unknown setting
  | reload failed"
expect_report 1 "$added" "$report" rotate
expect_report 1 'billing: api.env (ACCEPTED): old token still listed, and reloaded' "$report" undo

make_checks true "seq 1000000; printf '\n \t\r\n  indented \r\n\n'; printf 'no ending' >&2; exit 1"
expect_report 1 '' "$api exited with 1
$(seq 999993 1000000 | sed 's/^/  | /')
  |   indented
  | no ending" rotate

long=$(repeat 'no café, ' 22)
make_checks "echo '${long}ok   '; echo '${long}oops'
printf '\033[31mred\tand\rbad \377 byte\n'; exit 1"
expect_report 1 "$added" "$web exited with 1
  | ${long}ok
  | ${long}oo...
  | �[31mred and�bad � byte" rotate

make_checks "printf 'waiting for port 8080'; sleep 20"
expect_report 1 "$added" "$web timed out
  | waiting for port 8080" rotate --timeout 2s

make_checks "echo 'out of memory' >&2; kill -KILL \$\$"
expect_report 1 "$added" "$web was killed by signal 9
  | out of memory" rotate

make_checks 'echo; exit 1'
expect_report 1 "$added" "$web exited with 1" rotate

make_checks "sleep 15 & echo \$! > pid; echo 'web restarted'" "seq 3000000; echo 'only a warning' >&2"
expect_report 0 "$added
billing: web.env (BILLING_TOKEN): switched, and reloaded
billing: api.env (ACCEPTED): old token withdrawn, and reloaded
billing: rotated" '' rotate
kill "$(cat pid)" || fail "the service was killed or waited for"

# Opening a stream again by its name loses nothing.
make_checks 'echo one; echo two > /dev/stderr; echo three > /dev/stdout; echo four >&2; exit 1'
expect_report 1 "$added" "$web exited with 1
  | one
  | two
  | three
  | four" rotate

# What a check says as it's stopped is shown too.
make_checks 'trap "echo giving up; exit 0" TERM; echo waiting; sleep 20 & wait'
expect_report 1 "$added" "$web timed out
  | waiting
  | giving up" rotate --timeout 2s

# No token is shown, even in part, where a line is cut or the output breaks off.
make_checks "cat api.env; printf $(repeat x 170); cat web.env; head -c 60 web.env; kill -KILL \$\$"
expect_report 1 "$added" "$web was killed by signal 9
  | ACCEPTED=##########,##########,$(repeat '#' 64)
  | $(repeat x 170)BILLING_TOKEN=$(repeat '#' 16)...
  | BILLING_TOKEN=$(repeat '#' 46)" rotate

# A line may be longer than we'd want to keep.
make_checks "head -c 300000000 /dev/zero | tr '\0' x; exit 1"
expect_report 1 "$added" "$web exited with 1
  | $(repeat x 200)..." rotate

# Nor is a piece of one, however the check has cut it up.
make_checks "$(cat <<'END'
. ./web.env
printf 'token %.63s is too long\n' "$BILLING_TOKEN"
echo "$BILLING_TOKEN" | fold -w 40
printf 'using %.30s' "$BILLING_TOKEN"
echo 'reload failed' >&2
echo "$BILLING_TOKEN" | cut -c 31-
echo 'was qZ7kX9w..., or ...7kX9wV4j, and not (y5Bq8Jz2)'
printf '%197s%.20s!\n' '' "$BILLING_TOKEN" | tr ' ' _
exit 1
END
)"
expect_report 1 "$added" "$web exited with 1
  | token $(repeat '#' 63) is too long
  | $(repeat '#' 40)
  | $(repeat '#' 24)
  | using $(repeat '#' 30)reload failed
  | $(repeat '#' 34)
  | was qZ7kX9w..., or ...########, and not (########)
  | $(repeat _ 197)###..." rotate

# Nor one that has lost its padding.
make_checks true 'for t in $(cut -d= -f2 api.env | tr , " "); do echo "token $t was refused"; done
exit 1'
sed -i 's/qZ7kX9wV4j/ZD9PnLUl8kzZKtn60HJO6QRXwDiNffiHc5j4MVgEQeo=/' web.env api.env
expect_report 1 '' "$api exited with 1
  | token ########## was refused
  | token $(repeat '#' 43) was refused" rotate

# Nor one that `curl -v -u` has put in base64.
make_checks "$(cat <<'END'
. ./web.env
printf '> Authorization: Basic %s\r\n' "$(printf 'web:%s' "$BILLING_TOKEN" | base64 | tr -d '\n')"
echo '* h2 [authorization: BASIC [REDACTED]]'
echo '< WWW-Authenticate: Basic realm="api"'
exit 1
END
)"
expect_report 1 "$added" "$web exited with 1
  | > Authorization: Basic $(repeat '#' 92)
  | * h2 [authorization: BASIC $(repeat '#' 21)
  | < WWW-Authenticate: Basic realm=\"api\"" rotate
