#!/bin/sh
# Runs the benchmark with small heaps and with its default one, and checks that each figure is a time.
set -eu

scratch=$(mktemp -d)
trap 'rm -rf "$scratch"' EXIT

stet build bench/main.stet -o "$scratch/bench" > /dev/null

for words in 4 64 256 400 4096 ""; do
  "$scratch/bench" $words > "$scratch/figures"
  times=$(tr -s ' ' '\n' < "$scratch/figures" | grep -Ex '[0-9]+\.[0-9]' | grep -cvx '0\.0' || true)
  if [ "$times" -ne 30 ]; then
    echo "with ${words:-the default number of} words, $times of the 30 figures are above 0.0"
    exit 1
  fi
done

status=0
"$scratch/bench" 3 > "$scratch/figures" 2> "$scratch/refusal" || status=$?
if [ "$status" -ne 2 ] || [ -s "$scratch/figures" ] || ! grep -q 'from 4 to' "$scratch/refusal"; then
  echo "3 words should be refused, with the smallest size and an exit code of 2"
  exit 1
fi
