#!/bin/sh
# README.md's example runs as it's shown, and prints what it says.
set -eu
. "$(dirname "$0")/lib.sh"

blocks() { sed -n "/^\`\`\`$1\$/,/^\`\`\`\$/p" "$(dirname "$0")/../README.md" | grep -v '^```'; }

blocks sh > commands
blocks text > expected
mkdir bin empty
ln -s "$PROGRAM" bin/retoken
PATH=$PWD/bin:$PATH
cd empty
sh ../commands > ../out 2>&1 || fail "the example failed: $(cat ../out)"
diff ../expected ../out
