#!/bin/sh
# Writes many books with the built program, $PROGRAM, and checks that each tells the whole story.
set -eu

# Takes a seed, and the words in which its book tells of the robe's end.
check_book() {
  "$PROGRAM" --seed "$1" --out book
  tr -s ' \n' ' ' < book > prose
  for beat in 'brought us tribute' 'three black jewels' 'fortified us' 'two days together' \
    "$2" 'took hold of our Hem' 'This was not tried'; do
    grep -qF "$beat" prose || { echo "seed $1 lacks: $beat"; exit 1; }
  done

  if grep -q 'contact in \([0-9]*\)\. Without it, there would have been in \1\.' prose; then
    echo "seed $1 has a countermeasure that changed nothing"
    exit 1
  fi
}

# In these bathrooms, the leg is seen out of its robe before it goes on any journey.
for seed in $(seq 1 40); do
  check_book "$seed" 'put off the robe, having worn it forty-two days'
done

# In this one it leaves first, so the curtain can't say how long the robe was worn.
check_book 108 'came back from a journey without the robe, in which we had seen it forty-two days'
