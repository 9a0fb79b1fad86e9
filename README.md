# The Chain Letter Returns

Write a chain letter for an invented town, and meet its descendants. The townspeople drop it or
copy it, skipping what bores them, mending it to fit their beliefs and adding their own lucky
coincidences. When a distant copy lands in your mailbox, you can ask who changed any sentence, revise
it and send it out again. There are 13 kinds of change to collect in your notebook.

    stet build
    tmp/main --seed 7

Leave out `--seed` for a new town. Type `sample`, `send`, `wait` and `read`, one to a line:

    Day 10, from Clem Quill: your letter 1, after 4 copyists.

    ~  1. A purse of gold will be yours within 4 days.
       2. I myself was cured of hiccups by a passing goose, and you may draw your
          own conclusions.
    +  3. Noah Gedge, thatcher, writes: I guessed the weight of the vicar's pig, 1
          day before this letter came, as if it knew.
    ~  4. General Walsh broke the chain and lost everything.
    ~  5. Pass this letter to 11 friends who look as if they need luck.
    +  6. P.S. The whole town is talking of it.

Then `who 4` tells you that Enoch Larkin ran out of patience, and shortened it.

| To | Type |
|-|-|
| Write | `sample`, `new`, `forms`, `add p1`, `add warning Beware of geese`, `edit 1`, `cut 2`, `move 3 1`, `draft` |
| Post | `send`, `send Ada, Hugo`, `wait`, `wait 10` |
| Study what comes back | `mailbox`, `read`, `who 1`, `history`, `notebook`, `revise` |
| Ask around | `news`, `town`, `visit Ada` |
| Get help, or stop | `help`, `quit` |

Readers notice particular words, including yours: of money, love, health, home and harvest, of
saints and curses, and their friends' first names. Put the best part first, and don't ask for too
many copies. A letter that spreads too well can tire the whole town at once, and burn out.

## What's proved
- Every sentence that was added, reworded or dropped on the way to a copy is credited to the
  copyist of the copy where that happened, and no other change of a sentence is credited to anyone.
- When a townsperson copies a letter, each testimonial in it was either handed down, whole or
  without its asides, or gives their own name and luck from the diary that they were given.
- Whatever you type, a testimonial's luck blank is filled from the diary that it's given.
- Nobody passes a letter on unless the text that they judge asks them to and holds the thing that
  swayed them, and they never choose to send more copies than one of its sentences asks for.
- Filing a new copy leaves all the earlier ones as they were.

## What's only tested
- That the town hands those rules the right copy, copyist and diary, and that `who` and `history`
  print the right credits. Tests run whole towns and check the letters' plain text.
- That a new order of sentences is credited, and that each change is given the right motive.
- That the same words get the same verdict, whatever they descend from. A reader is given only the
  plain text of their copy. Which words ask or sway, and how much, is tested by examples.
- That a testimonial is true about when the luck came, and that you can't reword one.
- That your mail has been through at least four hands since yours.
- That no line crashes the game, and that a refused line changes no letter.
