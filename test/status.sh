#!/bin/sh
# status answers within seconds when many tokens share three lists.
set -eu
. "$(dirname "$0")/lib.sh"
umask 077

# Takes the number of tokens, and the callers' file, where & stands for the caller's number.
expect_quick() {
  rm -f ./*.env
  seq "$1" | awk -v pattern="$2" '{
    file = pattern; sub(/&/, $1, file)
    printf "C%d_TOKEN=%064d\n", $1, $1 >> file; close(file)
  }'
  for list in r1 r2 r3; do echo "ACCEPTED=$(seq -f %064g "$1" | paste -s -d ,)" > "$list.env"; done

  service='{"file": "%s", "key": "%s", "reload": ["true"]}'
  caller=$(printf "$service" "$2" 'C&_TOKEN')
  receivers=$(for list in r1 r2 r3; do printf "$service\n" "$list.env" ACCEPTED; done | paste -s -d ,)
  entries=$(seq "$1" | sed "s/.*/\"t&\": {\"callers\": [$caller], \"receivers\": [$receivers]}/")
  echo "{\"tokens\": {$(echo "$entries" | paste -s -d ,)}}" > map.json

  # It takes under a second on an idle machine.
  expect_exit 0 timeout 15 "$PROGRAM" status map.json
  seq "$1" | sed 's/.*/t&: every caller is accepted/' | cmp - out
}

expect_quick 1000 c.env
expect_quick 3000 'c&.env'
