#!/bin/sh
# Adds the package to another program, with only the grant that README.md names, and runs its example.
set -e
package=$PWD
folder=$(mktemp -d)
trap 'rm -rf "$folder"' EXIT
cd "$folder"

mkdir src
head -n 1 "$package/package.stet" > package.stet
sed -n '/^```stet$/,/^```$/p' "$package/README.md" | grep -v '^```' > src/main.stet

# 3 means that the package was added, and needs a grant.
status=0
stet add "$package" local/lockstep || status=$?
test $status -eq 3
echo "  may use tasks" >> package.stet
stet build src/main.stet -o race
test "$(./race)" = "hare at 10. tortoise at 30. "
