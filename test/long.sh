#!/bin/sh
# Plays a game of several years, and sends a letter of a few hundred sentences, and a sentence of
# 100,000 clauses. Then it follows a chain through 1,000 hands, and a letter through
# 2,000 revisions. Last, it replaces a word in 1,000 sentences, and 100,000 times in one.
set -eu

repeat() {
  awk -v count="$1" -v lines="$2" 'BEGIN { for (i = 0; i < count; i++) print lines }'
}

{
  printf 'sample\nsend\n'
  repeat 50 'wait\nwait\nwait\nread\nwho 1\nrevise\nadd t1\n\nsend'
  printf 'history\nnews\nmailbox\nvisit Ada\nnotebook\nrevise letter 52\n'
} | "$PROGRAM" --seed 2 > years
grep -q 'Letter 51 has reached' years
grep -q 'Which letter? Give a number from 1 to 51.' years

{
  echo sample
  repeat 300 'add promise Gold will come in 3 days, and love soon after'
  printf 'send\nwait\nwait\nwait\nread\nhistory\nnews\nnew\nback\nnew\nrevise letter 1\n'
  echo 'compare letter 1 with letter 1'
} | "$PROGRAM" --seed 2 > epic
grep -q 'your letter 1, after' epic
grep -q 'Sentences alike: 306.' epic

# The last sentence is shown as it's added, after `back`, and after `revise letter 1`.
test "$(grep -c ' 306\. Gold will come' epic)" -eq 3

{
  printf 'add promise Gold will come today, I swear by heaven\nadd instruction '
  repeat 100000 "don't send 9 copies," | tr '\n' ' '
  printf 'send 5 copies\nsend Ada\nwait 4\n'
} | "$PROGRAM" --seed 7 > clauses
grep -q 'Ada Tibbs sent 5 copies' clauses

# In this town the sample goes round for nearly 13 years.
{
  printf 'sample\nsend\n'
  repeat 500 wait
  printf 'mailbox\ncollect Ada\nfamily\ncompare 367 with letter 1\n'
} | "$PROGRAM" --seed 15 > dynasty
grep -q 'your letter 1, after 1031 copyists' dynasty
grep -q 'Letter 1, day 1: 10,310 descendants.' dynasty
test "$(grep -c '^ *Day .* (envelope [0-9]*): .* descendants*\.$' dynasty)" -eq 367
test "$(grep -c '^ *Day .* (variant 1): .* descendants*\.$' dynasty)" -eq 1
grep -q 'Last common ancestor: letter 1.' dynasty

{
  echo sample
  repeat 1000 'edit 1 Heads\nsend Ada\nedit 1 Tails\nsend Ada'
  printf 'family\ncompare letter 2000 with letter 1\n'
} | "$PROGRAM" --seed 2 > revisions
grep -q 'Letter 2000, day 1, from letter 1999: 0 descendants.' revisions
test "$(sed -n '/^A: Tails/,$p' revisions | grep -o You | wc -l)" -eq 1999

{
  repeat 1000 'add promise Gold will come in 3 days, and gold soon after'
  printf 'add instruction '
  repeat 100000 'send 9 neighbors gold' | tr '\n' ' '
  printf '\nsend Ada\nreplace neighbors with friends\nreplace gold with love\n'
} | "$PROGRAM" --seed 2 | sed -n '/^Reworded 1,001 sentences/,$p' > replaced
test "$(grep -c 'Love will come in 3 days, and love soon after' replaced)" -eq 1000
test "$(grep -o friends replaced | wc -l)" -eq 100000
test "$(grep -o love replaced | wc -l)" -eq 101000
