#!/bin/sh
# Plays a game of several years, and sends a letter of a few hundred sentences, and a sentence of
# 100,000 clauses. Then it follows a chain through 1,000 hands.
set -eu

repeat() {
  awk -v count="$1" -v lines="$2" 'BEGIN { for (i = 0; i < count; i++) print lines }'
}

{
  printf 'sample\nsend\n'
  repeat 50 'wait\nwait\nwait\nread\nwho 1\nrevise\nadd t1\n\nsend'
  printf 'history\nnews\nmailbox\nvisit Ada\nnotebook\nrevise letter 52\n'
} | "$PROGRAM" --seed 2 > years
grep -q 'Letter 51 has reached' years
grep -q 'Which letter? Give a number from 1 to 51.' years

{
  echo sample
  repeat 300 'add promise Gold will come in 3 days, and love soon after'
  printf 'send\nwait\nwait\nwait\nread\nhistory\nnews\nnew\nback\nnew\nrevise letter 1\n'
} | "$PROGRAM" --seed 2 > epic
grep -q 'your letter 1, after' epic

# The last sentence is shown as it's added, after `back`, and after `revise letter 1`.
test "$(grep -c ' 306\. Gold will come' epic)" -eq 3

{
  printf 'add promise Gold will come today, I swear by heaven\nadd instruction '
  repeat 100000 "don't send 9 copies," | tr '\n' ' '
  printf 'send 5 copies\nsend Ada\nwait 4\n'
} | "$PROGRAM" --seed 7 > clauses
grep -q 'Ada Tibbs sent 5 copies' clauses

# In this town the sample goes round for 13 years.
{
  printf 'sample\nsend\n'
  repeat 500 wait
  echo mailbox
} | "$PROGRAM" --seed 38 > dynasty
grep -q 'your letter 1, after 1000 copyists' dynasty
