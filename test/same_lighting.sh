#!/bin/sh
# Lights the whole house on real threads, and compares the lighting and the picture.
set -e

# It may only touch the picture that it's asked for. Without such a limit, it can't be released.
test "$(stet needs src/dollhouse/main.stet | grep '^  may ')" = '  may edit $--out'

folder=$(mktemp -d)
trap 'rm -r "$folder"' EXIT
cd "$folder"

for workers in 1 2 4 32; do
  "$BIN/dollhouse" --workers $workers --out $workers.png > $workers.txt
  cmp 1.txt $workers.txt
  cmp 1.png $workers.png
done

# Far more workers than cores take a second or two. Now and then they still jam at the runtime's
# lock for several seconds, so a run that's too slow, which timeout reports as 124, has three tries.
for try in 1 2 3; do
  status=0
  timeout 10 "$BIN/dollhouse" --workers 256 > 256.txt || status=$?
  test $status -eq 124 || break
done

test $status -eq 0
cmp 1.txt 256.txt

# Checks a detail's tasks and steps, the width of its square picture, and its lighting.
check_detail() {
  "$BIN/dollhouse" --detail "$1" --out "$1.png" > "$1.txt"
  printf '%s tasks ran %s steps\nlighting %s\n' "$2" "$3" "$5" | cmp - "$1.txt"

  # A PNG's width and height are the eight bytes from 16 on.
  test "$(od -An -tx1 -j16 -N8 "$1.png" | tr -d ' ')" = "$(printf '%08x%08x' "$4" "$4")"
}

# These are the answers of the solver as it was first written, before any tuning.
check_detail draft 72,873 98,368 400 \
  221e1b409c5ea163a0d3f2afa30f4f510099fe1424f4580ad1a2c4d5f612d587
check_detail normal 360,163 519,762 900 \
  f9ac4661f20e1ecf0965e99d1d1093d77a8883b24250d2f0b0f8a2325dfcff6e
check_detail fine 894,041 1,393,384 1400 \
  cd3e9cb6ec2496fc281f6bc638078f611c7238f40f5aeef06e31845121e6154c
cmp 1.txt normal.txt

# Checks that this value of an option is refused, with a message that names the option.
check_refused() {
  status=0
  "$BIN/dollhouse" "$1" "$2" > refused.txt 2> reason.txt || status=$?
  test $status -eq 2
  test ! -s refused.txt
  grep -q -e "$1" reason.txt
}

check_refused --workers 0
check_refused --workers 257
check_refused --detail coarse

status=0
"$BIN/dollhouse" --detail draft --out missing/house.png > /dev/null 2>&1 || status=$?
test $status -eq 1
