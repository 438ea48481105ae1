#!/bin/sh
# Adds the package to another program, with only the grant that README.md names, and runs its examples.
set -e
package=$PWD
folder=$(mktemp -d)
trap 'rm -rf "$folder"' EXIT
cd "$folder"

mkdir src
head -n 1 "$package/package.stet" > package.stet

# Makes the README's example with this number the program.
use_example() {
  awk -v wanted="$1" '/^```/ { inside = $0 == "```stet" && ++seen == wanted; next } inside' \
    "$package/README.md" > src/main.stet
}

use_example 1

# 3 means that the package was added, and needs a grant.
status=0
stet add "$package" local/lockstep || status=$?
test $status -eq 3
echo "  may use tasks" >> package.stet
stet build src/main.stet -o race
test "$(./race)" = "hare at 10. tortoise at 30. "

use_example 2
stet build src/main.stet -o sum
test "$(./sum)" = 34359869440

use_example 3
stet build src/main.stet -o orders
test "$(./orders)" = "1 lock, with 500000500000"
