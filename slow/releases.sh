#!/bin/sh
# Releases programs that use the package, each in a new project with only the grant that README.md
# names. Run it from the project's top.
set -e
package=$PWD
folder=$(mktemp -d)
trap 'rm -rf "$folder"' EXIT

# Releases the program that's on standard input, and checks that it prints this.
check_release() {
  cd "$(mktemp -d "$folder/XXXXXX")"
  mkdir src
  cat > src/main.stet
  head -n 1 "$package/package.stet" > package.stet

  # 3 means that the package was added, and needs a grant.
  status=0
  stet add "$package" local/lockstep > /dev/null 2>&1 || status=$?
  test $status -eq 3
  echo "  may use tasks" >> package.stet
  stet release
  test "$(out/main)" = "$1"
}

readme_example() {
  awk -v wanted="$1" '/^```/ { inside = $0 == "```stet" && ++seen == wanted; next } inside' \
    "$package/README.md"
}

readme_example 1 | check_release "hare at 10. tortoise at 30. "
readme_example 2 | check_release 34359869440
readme_example 3 | check_release "1 lock, with 500000500000"
