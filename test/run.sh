#!/bin/sh
# Plays the built program, $PROGRAM. It runs in an empty folder.
set -eu

expect_text() {
  grep -qF -- "$2" "$1" || { echo "expected '$2' in $1, but got: $(cat "$1")"; exit 1; }
}

printf 'sample\nquit\n' > moves
"$PROGRAM" --seed 1 < moves > first
expect_text first 'This letter was begun by Captain Alvarez in Venezuela.'

# The same seed and moves give the same game, from a pipe as from a file.
cat moves | "$PROGRAM" --seed 1 > second
cmp first second

printf 'add charm not \377 UTF-8\n' | "$PROGRAM" > out
expect_text out 'Your letter, in 3 words'
