#!/bin/sh
# Plays a game of several years, and sends a letter of a few hundred sentences.
set -eu

repeat() {
  awk -v count="$1" -v lines="$2" 'BEGIN { for (i = 0; i < count; i++) print lines }'
}

{
  printf 'sample\nsend\n'
  repeat 50 'wait\nwait\nwait\nread\nwho 1\nrevise\nadd t1\n\nsend'
  printf 'history\nnews\nmailbox\nvisit Ada\nnotebook\n'
} | "$PROGRAM" --seed 2 > years
grep -q 'Letter 51 has reached' years

{
  echo sample
  repeat 300 'add promise Gold will come in 3 days, and love soon after'
  printf 'send\nwait\nwait\nwait\nread\nhistory\nnews\n'
} | "$PROGRAM" --seed 2 > epic
grep -q 'your letter 1, after' epic
