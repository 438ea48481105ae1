#!/bin/sh
# Lights the whole house on real threads, and compares the lighting and the picture.
set -e
folder=$(mktemp -d)
trap 'rm -r "$folder"' EXIT
cd "$folder"

for workers in 1 2 4 32; do
  "$BIN/dollhouse" --workers $workers --out $workers.png > $workers.txt
  cmp 1.txt $workers.txt
  cmp 1.png $workers.png
done

# The house has to be large enough for that to mean something.
steps=$(sed -n 's/.* ran \(.*\) steps/\1/p' 1.txt | tr -d ,)
test "$steps" -ge 300000

status=0
"$BIN/dollhouse" --workers 0 2> /dev/null || status=$?
test $status -eq 2

status=0
"$BIN/dollhouse" --detail draft --out missing/house.png > /dev/null 2>&1 || status=$?
test $status -eq 1
