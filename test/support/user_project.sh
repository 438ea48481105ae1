# Sets up programs that use the package, as a user would. Source it from the project's top.

package=$PWD
folder=$(mktemp -d)
trap 'rm -rf "$folder"' EXIT

# Makes a new project by README.md's steps, with only the grant that it names, and goes there. Its
# program is the file with this path.
enter_new_project() {
  cd "$(mktemp -d "$folder/XXXXXX")"
  stet new race tool empty > /dev/null
  cd race
  cp "$1" src/main.stet

  # 3 means that the package was added, and needs a grant.
  status=0
  stet add "$package" local/lockstep > /dev/null 2>&1 || status=$?
  test $status -eq 3
  echo "  may use tasks" >> package.stet
}

# Calls this function with the path of each of README.md's examples, and what that should print.
for_each_example() {
  number=0
  for expected in "hare at 10. tortoise at 30. " 34359869440 "1 lock, with 500000500000"; do
    number=$((number + 1))
    awk -v wanted=$number '/^```/ { inside = $0 == "```stet" && ++seen == wanted; next } inside' \
      "$package/README.md" > "$folder/example.stet"
    "$1" "$folder/example.stet" "$expected"
  done
}
