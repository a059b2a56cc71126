#!/bin/sh
# Services that read their files with a shell. A rotation either refuses such a file untouched, or
# keeps the caller accepted.
set -eu
. "$(dirname "$0")/lib.sh"

make_services '
. ./api.env
. ./web.env
case ,$TOKENS, in *,"${TOKEN:-unset}",*) ;; *) touch locked-out ;; esac
touch confirmed'

rotated=0
try_files() {
  printf '%s\n' "$1" > etc/web.env
  printf '%s\n' "$2" > etc/api.env
  rm -rf etc/map.json.rotations etc/locked-out etc/confirmed

  # Leave out the files that a shell can't use to begin with.
  (cd etc && ./reload) > /dev/null 2>&1 || true
  if [ ! -e etc/confirmed ] || [ -e etc/locked-out ]; then return; fi

  before=$(cat etc/*.env)
  if "$PROGRAM" rotate etc/map.json billing > out 2>&1; then
    rotated=$((rotated + 1))
  else
    [ "$(cat etc/*.env)" = "$before" ] || fail "$1: it stopped partway: $(cat out)"
  fi
  [ ! -e etc/locked-out ] || fail "$1: the caller was locked out"
}

for mark in '!' '"' '#' '$' % '&' '&&' "'" '(' ')' '*' + - . / : ';' '<' = '>' '?' @ '[' '\' ']' \
  '^' _ '`' '{' '|' '||' '}' '~' ' ' ' #' ' ;'; do
  for value in "old$mark" "old${mark}true" "'old$mark'"; do
    try_files "export TOKEN=$value" "export TOKENS=$value"
  done
done

for command in export readonly 'declare -x' typeset; do
  for words in TOKEN=old 'PORT=80 TOKEN=old' "TOKEN='old' PORT=80" TOKEN; do
    try_files "$(printf 'TOKEN=old\n%s %s' "$command" "$words")" TOKENS=old
  done
done

# Wherever a shell takes an assignment, above or below the setting, in either file.
for form in 'true && %s' 'false || %s' 'true&&%s' 'PORT=80; %s' 'PORT=80;%s' 'PORT=80 %s' \
  'PORT=8#0 %s' 'if true; then %s; fi' '{ %s; }' 'case a in a)%s;; esac' 'for n in 1; do %s; done' \
  'f() { %s; }; f' 'eval "%s"' "eval '%s'" 'command export %s' '! %s || true' 'true # %s'; do
  again=$(printf "$form" TOKEN=old)
  try_files "$(printf 'TOKEN=old\n%s' "$again")" TOKENS=old
  try_files "$(printf '%s\nTOKEN=old' "$again")" TOKENS=old
  try_files TOKEN=old "$(printf "TOKENS=old\n$form" TOKENS=old)"
done

[ "$rotated" -ge 50 ] || fail "only $rotated of the files were rotated"
