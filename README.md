# The Chain Letter Returns

This is a terminal game for people who enjoy folklore. You write a chain letter for an invented
town, and then meet its descendants. The townspeople drop it or copy it, skipping what bores them,
mending it to fit their beliefs and adding their own lucky coincidences. When a distant copy lands
in your mailbox, you can ask who changed any sentence, revise it and send it out again. There are 13
kinds of change to find for your notebook.

    stet build
    tmp/main --seed 7

The same seed and lines always give the same game. Leave out `--seed` for a new town.

## Play a letter
The four examples below are one game, with seed 7. Type each line that follows a `>`, without the
`>`. Three dots stand for output that isn't shown.

**Write it and send it.** `sample` gives you a ready-made draft, and `send` posts it to eight
people. `wait` passes the days until there's news, and tells you what each of them made of it.

    > sample
    Your letter, in 83 words:
       1. This letter was begun by Captain Alvarez in Venezuela.
    ...
    > send
    ...
    > wait
    Day 2   Quentin Tibbs sent 7 copies: somebody swore that it worked.
    Day 5   Ursula Hobday dropped it: they balked at so many copies.
    ...
    Day 10  An envelope lands in your mailbox. Type `read 1`.

**Read what comes back.** A `~` marks a reworded sentence, and a `+` a new one. `who` tells you who
changed one sentence, and `history` lists every change, including the sentences that were lost.

    > read 1
    Day 10, from Clem Quill: your letter 1, after 4 copyists.

    ~  1. A purse of gold will be yours within 4 days.
       2. I myself was cured of hiccups by a passing goose, and you may draw your
          own conclusions.
    +  3. Noah Gedge, thatcher, writes: I guessed the weight of the vicar's pig, 1
          day before this letter came, as if it knew.
    ~  4. General Walsh broke the chain and lost everything.
    ~  5. Pass this letter to 11 friends who look as if they need luck.
    +  6. P.S. The whole town is talking of it.
    ...
    > who 4
    ...
    Day 5   Enoch Larkin ran out of patience, and shortened it.
            - General Walsh, who thought it all a joke, broke the chain and lost
              everything.
            + General Walsh broke the chain and lost everything.

**Do some fieldwork.** `collect` borrows a townsperson's copy, which is called a variant. `family`
shows how your copies are related, and `compare` shows who made two of them differ.

    > collect Quentin
    Quentin Tibbs lends you variant 1.
    ...
    > family
    Letter 1, day 1: 27 descendants.
      Day 2, Quentin Tibbs (variant 1): 17 descendants.
        Day 10, Clem Quill (envelope 1): 0 descendants.
    > compare variant 1 with letter 1
    Last common ancestor: letter 1.
    Sentences alike: 5.

    A: Pass this letter to 9 friends who look as if they need luck. [Quentin
       Tibbs]
    B: Pass this letter to 7 friends who look as if they need luck.

**Revise it and send it again.** `revise` makes a copy your draft, and the revision keeps its
history.

    > revise 1
    ...
    > edit 5 Pass this letter to 5 friends
    ...
    > replace gold with silver
    Reworded 1 sentence.
    Your letter, in 71 words:
       1. A purse of silver will be yours within 4 days.
    ...
    > send
    After dark, you post letter 2 to Jonas, Keziah, Percy, Yorick, Delia, Ines,
    Alfie and Edith. Now `wait`.

**Then write your own.** `new` gives you a blank page, and `forms` lists the promises, warnings and
other sentences to build with. `add p1` adds one and asks you to fill in its blanks, where an empty
line takes the suggestion. You can also give a kind of sentence and your own words.

| To | Type |
|-|-|
| Write | `sample`, `new`, `forms`, `add p1`, `add warning Beware of geese`, `draft` |
| Change your draft | `edit 1`, `cut 2`, `move 3 1`, `replace gold with love` |
| Take up another | `revise`, `revise variant 1`, `revise letter 1`, `back` |
| Post | `send`, `send Ada, Hugo`, `wait`, `wait 10` |
| Study what comes back | `mailbox`, `read`, `who 1`, `history`, `notebook` |
| Do fieldwork | `collect Quentin`, `read variant 1`, `family`, `compare 1 with variant 1` |
| Ask around | `news`, `town`, `visit Ada` |
| Get help, or stop | `help`, `quit` |

## How the town treats a letter
Readers notice particular words, including yours: of money, love, health, home and harvest, of
saints and curses, and their friends' first names. Put the best part first, and ask for copies, but
not too many. Whoever copies a letter copies no other for 21 days, so one that spreads too well can
tire the whole town at once, and burn out.

An envelope takes 1 or 2 days to reach a townsperson, who decides on it up to 6 days later. A copy
can come back to you after four copyists or more, and one letter's returns are at least 12 days
apart.

Copyists skip dull sentences, and shorten others by dropping their flourishes. One who shortens "ran
out of patience" if the copy that reached them had more words than their patience, and otherwise
"thought it wordy". They never move a sentence, leave out one that asks for copies, or shorten it so
that it no longer asks.

Letters bring no luck. But a copyist whose luck came up to 7 days before the letter, or since, adds
a testimonial about it. Your own testimonials are picked from luck that you've had.

## The rules in detail

### Drafts
`new`, `sample` and `revise` put your draft aside, in place of any that was there, and `back` swaps
the two. No other command changes what's aside, and a blank page is never put there. A draft is
untouched if it reads just as `sample`, `revise` or `send` left it. Except by `back`, an untouched
draft never takes the place of one that isn't. It's let go, without a message.

### Your own words
The forms come with their flourishes. In a sentence that you type, the part from ", and", ", but",
", for", ", as", ", which" or ", though" is a flourish only if that's the sentence's only comma.

An answer to a blank loses its final full stop if that follows a letter, unless the word has
another, as "D.C." does.

### Replacing a word
`replace OLD with NEW` rewords every sentence of your draft that has the word OLD, and says how many
now read differently. `who`, `history` and `compare` show it as your own rewording.

- OLD and NEW are one word each, of letters only. OLD matches whole words, whatever their capitals.
  Anything but a letter or digit ends a word, so "gold" is in "gold's", but not in "golden".
- An accent, vowel sign or other combining mark belongs to the letter before it, in the draft, OLD
  and NEW. The two ways of storing "é" don't match each other.
- NEW goes in as you typed it, though a sentence still begins with a capital.
- Blanks stay blanks, and copyists can still drop a flourish. A number and its new noun are read as
  if you'd typed them, so "9 years" is a blank, and "7 neighbors" isn't.
- Testimonials are passed over, since a new word could tell of luck that nobody had. Only the place
  that you filled in, in one that you haven't sent yet, can change.

### Fieldwork
A copy is named `envelope N` (or just N), `variant N` or `letter N`. `revise` and `compare` take all
three, and `read` the first two. `read` alone opens the latest envelope.

`collect NAME` borrows the last copy that they wrote, as your next variant, and opens it. You may
collect one a day, if you don't have it already, and it takes no time. `who`, `history`, `revise`
and the notebook treat a variant as they do mail, but it's never in your mailbox.

`family` prints a tree for each of your letters, and a revision heads a tree of its own. There's a
row for each envelope, read or not, each variant, and each copy that's the last common ancestor of
two of those. Descendants are all the townspeople's copies of it, at any remove, seen or not, except
through a later letter of yours.

`compare A with B` names the last common ancestor of two copies, even through your revisions, counts
the sentences that are alike and shows all the others.

Two sentences are paired only if both were handed down from one sentence of that ancestor, so a
postscript that two people added is two sentences. A side without the sentence says "Lost." if the
ancestor had it, and otherwise "Not in this branch." The brackets name whoever added, reworded or
dropped it on that side since the ancestor, oldest first, once for each change. If the pairs stand
in different orders, it ends with "You changed their order."

### How readers count copies
Readers can't understand all English. This rule is the limit of what they make of an instruction.

- A sentence's clauses are divided by any of these marks: `. , ; : ! ? … —`
- A clause is canceled if its first asking word is: by not, never, no or n't in the two words before
  it, or by no or nothing right after it, looking only inside that clause.
- A sentence asks if some clause has an asking word and isn't canceled.
- Its count is the first number that has a counted word among the five words after it, with no other
  number, asking word or word of time between the two. That's read across the whole sentence, but a
  number in a canceled clause is never the count.
- The last instruction with a count wins. With no count, a reader sends 3.

| Kind | Words |
|-|-|
| Asking words | send, copy, copies, pass, post, mail, forward, share |
| Counted words | copy, copies, friend, friends, people, persons, others, neighbors, neighbours, times |
| Words of time | minute, hour, day, week, month, year, and their plurals |
| Numbers | any run of digits, zero to twenty, dozen, thirty, forty, fifty, hundred, thousand |

Capitals don't matter, and punctuation splits words. Each numbered item of a letter is one sentence,
even with full stops inside.

So "Send this to 5 of your friends" asks for 5, and "Make 7 handwritten copies" for 7. "Send this
within 6 days to your friends" has no count. "Don't delay, send 5 copies" asks for 5, and "Pass this
on; never send it to 7 people" has no count. "Do not copy, send or share this" does ask.

## Limits
**Readers and copyists**
- A sentence whose count is 0 doesn't ask, and overrules nothing.
- "Copy" is counted even as a verb, so "One man forgot to copy this" asks for 1.
- "1,000" is two numbers, and so is "twenty-five".
- Readers end a word at a combining mark, so a "curé" whose accent is a character of its own sways
  them as "cure" would.
- A copyist may change an instruction's count, or write over an instruction that's inside a blank.
- "Break the chain, and you will be ruined" has a flourish, so it can lose its point.
- `wait` doesn't say which letter a reader judged.

**Writing**
- Only a testimonial's luck is checked. You can still boast in its other blanks, or in any other
  kind of sentence.
- `replace` loses the capital after an opening quote or bracket, can miss a Turkish word such as
  "Işık", and passes over testimonials without saying so.
- A changed number can give "3 days's walk".
- Only some closing marks and quotes are known, so „Gold kommt!“ gets a full stop too.
- An answer that ends in "Jr." loses that full stop.

## What's proved
These hold in every town, whatever you type, unless the game has crashed. They are about what the
game works out, and not how it prints that.

- **Credit.** Whoever makes a copy is credited with every sentence that they added, reworded or
  dropped, and with a new order. Nobody is credited with anything else. A posted copy never changes.
- **Testimonials.** A new testimonial's luck comes from its writer's own diary, and a copyist who
  has had luck lately does add one. One that's handed down keeps its words, apart from its
  flourishes.
- **Readers.** A reader judges the text that reached them, and passes it on only if it asks them to
  and holds the thing that swayed them. Given a sentence's words and which clauses are canceled,
  they find the count by the rule above. They post that many, as far as their friends go, and none
  if it's 100 or more.
- **Copyists.** Nobody leaves out a sentence that asks for copies, or chooses to skip one as dull
  while keeping a duller one that asks for nothing. Neither "ran out of patience" nor "thought it
  wordy" is given as a motive where the letter's length calls for the other.
- **The post.** Nobody posts a blank page. Your mail descends from a letter of yours through at
  least four copyists. Envelopes, returns and weary copyists keep to the numbers of days above.
- **Drafts.** Drafts are put aside by the rule above, and `back` gives you one just as you left it.
  `revise letter N` gives you that letter as you sent it.
- **Replacing.** `replace` never adds, drops or moves a sentence, or changes a testimonial that has
  been sent. It counts just the sentences that now read differently.
- **Fieldwork.** A variant is the very copy that its lender posted last. Each row of `family`
  descends from those that it stands under. `compare` finds the last common ancestor, leaves out no
  difference, and names just the people who made each.
- **Commands.** Only `send` and `wait` change anything in the town. A refused line changes nothing
  at all, and nor do `family` and `compare`.

## What's only tested
Tests compare these with plain models, on random towns or words:
- What `who`, `history`, `family` and `compare` print, including the order, the rows and the counts.
- How a sentence is split into clauses and words, and which clauses are canceled.
- That copyists stop skipping once a letter fits, and which words `replace` changes.
- That a draft is untouched just when it looks the same, and `who` and `history` outlast `back`.

These are tested by examples or in random games:
- That no line crashes the game, that it's taken for the right command, person and copy, and that
  it's refused only when it should be.
- How a sentence's text is put together, where its flourish begins, and which answers lose a full
  stop.
- Which words and numbers readers know, how much each sways them or costs them, what their patience
  and their last copy hide, and the reason that they give for dropping a letter.
- That copyists trim just what they chose to, give each change its motive, never move a sentence,
  and post just what they wrote, to different friends. That an instruction survives, and that the
  duller sentence goes first, depend on this.
- That only testimonials have a blank for luck, and that `edit` refuses them.
- That letters bring no luck, and that chains do spread and come back.

The indexes and sums that the compiler hasn't proved safe are checked as the game runs. If one were
wrong, the game would stop and not print a wrong answer.
