#!/bin/sh
# Lights the whole house on real threads, and compares the lighting and the picture.
set -e

# It may only touch the picture that it's asked for. Without such a limit, it can't be released.
test "$(stet needs src/dollhouse/main.stet | grep '^  may ')" = '  may edit $--out'

folder=$(mktemp -d)
trap 'rm -r "$folder"' EXIT
cd "$folder"

for workers in 1 2 4 32; do
  "$BIN/dollhouse" --workers $workers --out $workers.png > $workers.txt
  cmp 1.txt $workers.txt
  cmp 1.png $workers.png
done

# Far more workers than cores take a second or two. Now and then they still jam at the runtime's
# lock for several seconds, so a run that's too slow, which timeout reports as 124, has three tries.
for try in 1 2 3; do
  status=0
  timeout 10 "$BIN/dollhouse" --workers 256 > 256.txt || status=$?
  test $status -eq 124 || break
done

test $status -eq 0
cmp 1.txt 256.txt

# These are the answers of the solver as it was first written, before any tuning.
grep -qx "lighting f9ac4661f20e1ecf0965e99d1d1093d77a8883b24250d2f0b0f8a2325dfcff6e" 1.txt
"$BIN/dollhouse" --detail draft |
  grep -x "lighting 221e1b409c5ea163a0d3f2afa30f4f510099fe1424f4580ad1a2c4d5f612d587"
"$BIN/dollhouse" --detail fine |
  grep -x "lighting cd3e9cb6ec2496fc281f6bc638078f611c7238f40f5aeef06e31845121e6154c"

# The house has to be large enough for that to mean something.
steps=$(sed -n 's/.* ran \(.*\) steps/\1/p' 1.txt | tr -d ,)
test "$steps" -ge 300000

status=0
"$BIN/dollhouse" --workers 0 2> /dev/null || status=$?
test $status -eq 2

status=0
"$BIN/dollhouse" --detail draft --out missing/house.png > /dev/null 2>&1 || status=$?
test $status -eq 1
