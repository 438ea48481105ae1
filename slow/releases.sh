#!/bin/sh
# Releases the doll's house, and programs that use the package. Each of those is in a new project,
# with only the grant that README.md names. Run it from the project's top.
set -e
. test/support/user_project.sh

stet release --no-tests -o "$folder/house/"
for workers in 1 4; do
  "$folder/house/dollhouse" --workers $workers --out "$folder/$workers.png" |
    grep -x "lighting f9ac4661f20e1ecf0965e99d1d1093d77a8883b24250d2f0b0f8a2325dfcff6e"
done

cmp "$folder/1.png" "$folder/4.png"

# Releases the program with this path, and checks that it prints this.
check_release() {
  enter_new_project "$1"

  # A release searches for longer than this does. So this fails first, while a proof still has some
  # room to spare for types that aren't tried here. A user's machine has no searches in its cache.
  stet prove --fresh
  stet release
  test "$(out/main)" = "$2"
}

for_each_example check_release

# In another project, the package has the name that it was added by.
sed 's|^import lockstep|import local/lockstep|' "$package/slow/any_types.stet" > "$folder/types.stet"
check_release "$folder/types.stet" "1 1 1 1"
