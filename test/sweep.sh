#!/bin/sh
# Writes many books with the built program, $PROGRAM, and checks that each tells the whole story.
set -eu

for seed in $(seq 1 40); do
  "$PROGRAM" --seed "$seed" --out book
  tr -s ' \n' ' ' < book > prose
  for beat in 'brought us tribute' 'three black jewels' 'fortified us' 'two days together' \
    'having worn it forty-two days' 'took hold of our Hem' 'This was not tried'; do
    grep -qF "$beat" prose || { echo "seed $seed lacks: $beat"; exit 1; }
  done

  if grep -q 'contact in \([0-9]*\)\. Without it, there would have been in \1\.' prose; then
    echo "seed $seed has a countermeasure that changed nothing"
    exit 1
  fi
done
