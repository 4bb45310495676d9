#!/bin/sh
# Runs the example at the top of README.md, and checks that it prints just what's shown there.
set -eu
. "$(dirname "$0")/helpers.sh"

# Prints the lines of README.md's blocks in this language.
blocks() { sed -n "/^\`\`\`$1\$/,/^\`\`\`\$/p" "$(dirname "$0")/../README.md" | grep -v '^```'; }

rotcheck() { "$PROGRAM" "$@"; }

commands=$(blocks sh)
mkdir empty
(cd empty; set +e; eval "$commands") > "$report" 2>&1
blocks text | expect_report
