# The Chain Letter Returns

Write a chain letter for an invented town, and meet its descendants. The townspeople drop it or
copy it, skipping what bores them, mending it to fit their beliefs and adding their own lucky
coincidences. When a distant copy lands in your mailbox, you can ask who changed any sentence, revise
it and send it out again. There are 13 kinds of change to collect in your notebook.

    stet build
    tmp/main --seed 7

Leave out `--seed` for a new town. Type `sample`, `send`, `wait` and `read`, one to a line:

    Day 10, from Clem Quill: your letter 1, after 4 copyists.

    ~  1. A purse of gold will be yours within 4 days.
       2. I myself was cured of hiccups by a passing goose, and you may draw your
          own conclusions.
    +  3. Noah Gedge, thatcher, writes: I guessed the weight of the vicar's pig, 1
          day before this letter came, as if it knew.
    ~  4. General Walsh broke the chain and lost everything.
    ~  5. Pass this letter to 11 friends who look as if they need luck.
    +  6. P.S. The whole town is talking of it.

Then `who 4` tells you that Enoch Larkin ran out of patience, and shortened it.

| To | Type |
|-|-|
| Write | `sample`, `new`, `forms`, `add p1`, `add warning Beware of geese`, `edit 1`, `cut 2`, `move 3 1`, `draft` |
| Post | `send`, `send Ada, Hugo`, `wait`, `wait 10` |
| Study what comes back | `mailbox`, `read`, `who 1`, `history`, `notebook`, `revise` |
| Ask around | `news`, `town`, `visit Ada` |
| Get help, or stop | `help`, `quit` |

Readers notice particular words, including yours: of money, love, health, home and harvest, of
saints and curses, and their friends' first names. Put the best part first, and don't ask for too
many copies. A letter that spreads too well can tire the whole town at once, and burn out.

A testimonial is about luck that its writer had, and that goes for you too: you pick from your own.
Boasts that you type elsewhere, in another blank or a sentence of your own, aren't checked.

## How readers count copies
Readers can't understand all English. This rule is the limit of what they make of an instruction.

In a sentence that asks, the count is the first number that has a counted word among the five words
after it, with no other number, asking word or word of time between the two. The last instruction
with a count wins. With no count, a reader sends 3.

| Kind | Words |
|-|-|
| Asking words | send, copy, copies, pass, post, mail, forward, share |
| Counted words | copy, copies, friend, friends, people, persons, others, neighbors, neighbours, times |
| Words of time | minute, hour, day, week, month, year, and their plurals |
| Numbers | any run of digits, zero to twenty, dozen, thirty, forty, fifty, hundred, thousand |

A sentence asks if it has an asking word, unless its first one is canceled: by not, never, no or n't
in the two words before it, or by no or nothing right after it. A sentence whose count is 0 doesn't
ask either. Capitals don't matter, and punctuation splits words, so "twenty-five" is two numbers,
and so is "1,000".

So "Send this to 5 of your friends" asks for 5, and "Make 7 handwritten copies" for 7. "Send this
within 6 days to your friends" has no count.

## What's proved
- Every sentence that was added, reworded or dropped on the way to a copy is credited to the
  copyist of the copy where that happened, and no other change of a sentence is credited to anyone.
- When a townsperson copies a letter, each testimonial in it was either handed down, whole or
  without its asides, or gives their own name and luck from the diary that they were given.
- Whatever you type, a testimonial's luck blank is filled from the diary that it's given.
- Nobody passes a letter on unless the text that they judge asks them to and holds the thing that
  swayed them.
- The count is read from a letter's words by the rule above, and the last instruction with a count
  wins. A reader who passes the letter on chooses to send that many, or 3 if there's no count, or
  one for each friend if that's fewer.
- That count is the work that a reader weighs against the letter's appeal, and nobody passes on a
  letter whose count is 100 or more.
- Filing a new copy leaves all the earlier ones as they were.

## What's only tested
- That the town hands those rules the right copy, copyist and diary, and that `who` and `history`
  print the right credits. Tests run whole towns and check the letters' plain text.
- That a sentence is split into the right words, that the lists of words are those above, and which
  sentences ask. The proofs about the count take these as given.
- That a copyist posts as many envelopes as they chose to.
- That a new order of sentences is credited, and that each change is given the right motive.
- That the same words get the same verdict, whatever they descend from. A reader is given only the
  plain text of their copy. Which words sway, and how much, is tested by examples.
- That a testimonial is true about when the luck came, and that you can't reword one.
- That your mail has been through at least four hands since yours.
- That no line crashes the game, and that a refused line changes no letter.
