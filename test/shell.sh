#!/bin/sh
# Services that read their files with a shell. Whatever mark comes after a token, a rotation either
# refuses the file or keeps the caller accepted.
set -eu
. "$(dirname "$0")/lib.sh"

make_services '
. ./api.env
. ./web.env
case ,$TOKENS, in *,"${TOKEN:-unset}",*) ;; *) touch locked-out ;; esac
touch confirmed'

rotated=0
for mark in '!' '"' '#' '$' % '&' '&&' "'" '(' ')' '*' + - . / : ';' '<' = '>' '?' @ '[' '\' ']' \
  '^' _ '`' '{' '|' '||' '}' '~' ' ' ' #' ' ;'; do
  for value in "old$mark" "old${mark}true" "'old$mark'"; do
    printf 'export TOKEN=%s\n' "$value" > etc/web.env
    printf 'export TOKENS=%s\n' "$value" > etc/api.env
    rm -rf etc/map.json.rotations etc/locked-out etc/confirmed

    # Leave out the files that a shell can't use to begin with.
    (cd etc && ./reload) > /dev/null 2>&1 || true
    if [ ! -e etc/confirmed ] || [ -e etc/locked-out ]; then continue; fi

    before=$(cat etc/*.env)
    if "$PROGRAM" rotate etc/map.json billing > out 2>&1; then
      rotated=$((rotated + 1))
    else
      [ "$(cat etc/*.env)" = "$before" ] || fail "TOKEN=$value: it stopped partway: $(cat out)"
    fi
    [ ! -e etc/locked-out ] || fail "TOKEN=$value: the caller was locked out"
  done
done

[ "$rotated" -ge 50 ] || fail "only $rotated of the files were rotated"
