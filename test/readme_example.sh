#!/bin/sh
# Builds and runs README.md's examples, each in a new project.
set -e
. test/support/user_project.sh

check_build() {
  enter_new_project "$1"
  stet build
  test "$(tmp/main)" = "$2"
}

for_each_example check_build
