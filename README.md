# The Chain Letter Returns

Write a chain letter for an invented town, and meet its descendants. The townspeople drop it or
copy it, skipping what bores them, mending it to fit their beliefs and adding their own lucky
coincidences. When a distant copy lands in your mailbox, you can ask who changed any sentence, revise
it and send it out again. There are 13 kinds of change to collect in your notebook.

    stet build
    tmp/main --seed 7

Leave out `--seed` for a new town. Type `sample`, `send`, `wait` and `read`, one to a line:

    Day 10, from Clem Quill: your letter 1, after 4 copyists.

    ~  1. A purse of gold will be yours within 4 days.
       2. I myself was cured of hiccups by a passing goose, and you may draw your
          own conclusions.
    +  3. Noah Gedge, thatcher, writes: I guessed the weight of the vicar's pig, 1
          day before this letter came, as if it knew.
    ~  4. General Walsh broke the chain and lost everything.
    ~  5. Pass this letter to 11 friends who look as if they need luck.
    +  6. P.S. The whole town is talking of it.

Then `who 4` tells you that Enoch Larkin ran out of patience, and shortened it. That's said only if
the copy that reached him had more words than his patience. Otherwise he "thought it wordy".

| To | Type |
|-|-|
| Write | `sample`, `new`, `forms`, `add p1`, `add warning Beware of geese`, `edit 1`, `cut 2`, `move 3 1`, `draft` |
| Change a word throughout | `replace gold with love` |
| Go back to a draft, or a letter that you sent | `back`, `revise letter 1` |
| Post | `send`, `send Ada, Hugo`, `wait`, `wait 10` |
| Study what comes back | `mailbox`, `read`, `who 1`, `history`, `notebook`, `revise` |
| Do fieldwork | `collect Quentin`, `read variant 1`, `revise variant 1`, `family`, `compare 1 with variant 2` |
| Ask around | `news`, `town`, `visit Ada` |
| Get help, or stop | `help`, `quit` |

`new`, `sample` and `revise` put your draft aside, in place of any that was there. `back` takes it
up again, and puts aside the one that you had. A blank page is never put aside. `revise letter 1`
makes your letter 1, as you sent it, your draft, and the revision keeps that letter's history.

A draft is untouched if it reads just as `sample`, `revise` or `send` left it. An untouched draft
never takes the place of one aside that isn't: it's let go, without a message. `back` still swaps.

Readers notice particular words, including yours: of money, love, health, home and harvest, of
saints and curses, and their friends' first names. Put the best part first, and don't ask for too
many copies. A letter that spreads too well can tire the whole town at once, and burn out.

Copyists shorten a sentence by dropping its flourishes, which the forms come with. In a sentence
that you type, the part from ", and", ", but", ", for", ", as", ", which" or ", though" is a
flourish only if that's the sentence's only comma. The rule has a limit: "Break the chain, and you
will be ruined" can still lose its point.

An answer to a blank loses its final full stop if that follows a letter, unless the word has
another, as "D.C." does. The limit is that "Jr." loses its stop too.

A testimonial is about luck that its writer had, and that goes for you too: you pick from your own.
Boasts that you type elsewhere, in another blank or a sentence of your own, aren't checked.

## Replacing a word
`replace OLD with NEW` rewords every sentence of your draft that has the word OLD, and says how many
now read differently. `who`, `history` and `compare` show it as your own rewording.

- OLD and NEW are one word each, of letters only. OLD matches whole words, whatever their capitals.
  Anything but a letter or digit ends a word, so "gold" is in "gold's", but not in "golden".
- An accent, vowel sign or other combining mark belongs to the letter before it, in the draft, OLD
  and NEW. The two ways of storing "é" don't match each other.
- NEW goes in as you typed it, though a sentence still begins with a capital.
- Blanks stay blanks, and copyists can still drop a flourish. A number and its new noun are read as
  if you'd typed them, so "9 years" is a blank, and "7 neighbors" isn't.
- Testimonials are passed over, since a new word could tell of luck that nobody had. Only the place
  that you filled in, in one that you haven't sent yet, can change.

## Fieldwork
A copy is named `envelope N` (or just N), `variant N` or `letter N`. `revise` and `compare` take all
three, and `read` the first two. `read` alone opens the latest envelope.

`collect NAME` borrows the last copy that they wrote, as your next variant, and opens it. You may
collect one a day, if you don't have it already, and it takes no time. `who`, `history`, `revise`
and the notebook treat a variant as they do mail, but it's never in your mailbox.

`family` prints a tree for each of your letters. A revision heads a tree of its own.

    Letter 1, day 1: 61 descendants.
      Day 2, Quentin Tibbs: 42 descendants.
        Day 10, Clem Quill (envelope 1): 1 descendant.
        Day 26, Cecily Cobbold (envelope 2): 0 descendants.

There's a row for each envelope, read or not, each variant, and each copy that's the last common
ancestor of two of those. Descendants are all the townspeople's copies of it, at any remove, seen or
not, except through a later letter of yours.

`compare A with B` names the last common ancestor of two copies, even through your revisions, counts
the sentences that are alike and shows all the others:

    A: Lost. [Enoch Larkin]
    B: These words have been round the world 9 times. [Cecily Cobbold]

Two sentences are paired only if both were handed down from one sentence of that ancestor, so a
postscript that two people added is two sentences. A side without the sentence says "Lost." if the
ancestor had it, and otherwise "Not in this branch." The brackets name whoever added, reworded or
dropped it on that side since the ancestor, oldest first, once for each change. If the pairs stand
in different orders, it ends with "You changed their order."

## How readers count copies
Readers can't understand all English. This rule is the limit of what they make of an instruction.

- A sentence's clauses are divided by any of these marks: `. , ; : ! ? … —`
- A clause is canceled if its first asking word is: by not, never, no or n't in the two words before
  it, or by no or nothing right after it, looking only inside that clause.
- A sentence asks if some clause has an asking word and isn't canceled.
- Its count is the first number that has a counted word among the five words after it, with no other
  number, asking word or word of time between the two. That's read across the whole sentence, but a
  number in a canceled clause is never the count.
- The last instruction with a count wins. With no count, a reader sends 3.

| Kind | Words |
|-|-|
| Asking words | send, copy, copies, pass, post, mail, forward, share |
| Counted words | copy, copies, friend, friends, people, persons, others, neighbors, neighbours, times |
| Words of time | minute, hour, day, week, month, year, and their plurals |
| Numbers | any run of digits, zero to twenty, dozen, thirty, forty, fifty, hundred, thousand |

Capitals don't matter, and punctuation splits words. Each numbered item of a letter is one sentence,
even with full stops inside.

So "Send this to 5 of your friends" asks for 5, and "Make 7 handwritten copies" for 7. "Send this
within 6 days to your friends" has no count. "Don't delay, send 5 copies" asks for 5, and "Pass this
on; never send it to 7 people" has no count. "Do not copy, send or share this" does ask.

The rule has these limits:
- A sentence whose count is 0 doesn't ask, and overrules nothing.
- "Copy" is counted even as a verb, so "One man forgot to copy this" asks for 1.
- "1,000" is two numbers, and so is "twenty-five".

## Other limits
- `replace` loses the capital after an opening quote or bracket, can miss a Turkish word such as
  "Işık", and passes over testimonials without saying so.
- A changed number can give "3 days's walk".
- Only some closing marks and quotes are known, so „Gold kommt!“ gets a full stop too.
- `wait` doesn't say which letter a reader judged.
- Readers end a word at a combining mark, so a "curé" whose accent is a character of its own sways
  them as "cure" would.

## What's proved
These hold in every town, whatever you type, unless the game has crashed. That it doesn't crash is
only tested.

**Credit**
- Whoever makes a copy is credited with every sentence that they added, reworded or dropped, and
  with a new order if two sentences changed places. Nobody is credited with anything else.
- A sentence that a townsperson rewords always reads differently afterward.
- A copyist gives "ran out of patience" as their motive only if the copy that reached them had more
  words than their patience, and "thought it wordy" only if it didn't.
- A townsperson who is named on a copy read its parent that day, and chose to pass it on.
- Each sentence has a history of its own. A new one never takes over that of one that was lost.
- A copy never changes once it's posted. `send` files your draft, as it stands, as a new copy.

**Testimonials**
- A sentence that's handed down keeps its kind, so a promise never becomes a testimonial. A
  testimonial also keeps its words, though it may lose its flourishes.
- A townsperson adds nothing but a testimonial or one of their temper's postscripts. The testimonial
  gives their own name and trade, luck from their own diary that they'd had by then, and how long
  before or after the letter it came. It says nothing else.
- A copyist whose luck came up to 7 days before the letter, or since, does add one.
- A new testimonial in a letter that you send is one of the forms, with luck from your own diary.
  What you type in its other blanks, or in another kind of sentence, isn't checked for boasts.
- A diary is only added to, and only as a new day begins.

**Readers**
- Each envelope is read once, on its day, by the person that it was sent to. They judge the plain
  text of the copy in it, with their own character, friends, luck and last copy.
- Nobody passes a letter on unless that text asks them to and holds the thing that swayed them.
- A sentence asks exactly when some clause has an asking word and isn't canceled, unless its count
  is 0. Whether a clause is canceled depends on its own words alone.
- Nobody takes their count from a number in a canceled clause.
- The count is read from a letter's words by the rule above, and the last instruction with a count
  wins. A reader who passes the letter on chooses to send that many, or 3 if there's no count, but
  never more than they have friends.
- A reader weighs that same count against the letter's appeal, and nobody passes on a letter whose
  count is 100 or more.
- Nobody makes two copies less than 21 days apart, and nobody is weary for longer than that.
- No copyist leaves out a sentence that asks for copies, or chooses to shorten it so that it no
  longer asks. They may still change its count, or write over an instruction that's inside a blank.
- No copyist chooses to skip a sentence as dull while keeping a duller one that asks for nothing.

**The post**
- A reader who passes a letter on makes one copy, and posts it exactly as many times as they chose
  to, to their friends and at most once to you. One who drops it posts nothing.
- Nobody posts a blank page.
- An envelope to a townsperson arrives in 1 or 2 days, and is decided on up to 6 days later.
- Your mail descends from a letter that you sent, through at least four hands since yours.
- Two returns of one letter are at least 12 days apart. Another letter's returns don't delay them.

**Drafts**
- An untouched draft never takes the place of one aside that isn't, except as `back` swaps them.
- Otherwise `new`, `sample`, `revise` and `back` put aside the draft that they replace, unless it's
  blank. No other command changes what's aside.
- `back` takes up the draft that's aside, whenever there is one, just as you left it: its sentences,
  its unsent changes and the letter that it descends from.
- `revise letter N` gives you your letter N as you sent it, and the revision descends from it.
- None of these changes anything in the town, or in any posted copy.

**Your own words**
- Words that you type are found to have a flourish only if they have exactly one comma.

**Replacing a word**
- `replace` never adds, drops or moves a sentence, and changes nothing in the town.
- It counts just the sentences that now read differently, and leaves the rest untouched.
- A sentence that again reads as it did in the copy that you're revising is no longer a change.
- A testimonial from that copy keeps every word.

**Fieldwork**
- A variant is the very copy that its lender posted last. It's never one that you already have as an
  envelope or a variant, and you get at most one a day.
- Collecting changes nothing in the town, not even its dice, or in your draft. `family` and
  `compare` change nothing at all.
- Each tree in `family` begins with its letter. Every row descends from each row that it stands
  under, and not through another letter of yours.
- `compare` finds two copies' last common ancestor, whenever they have one. It pairs two sentences
  only if both were handed down from the same sentence of that ancestor.
- Each sentence of either copy is in a pair that reads the same, or else is listed as a difference.
  The count of pairs that are alike is right, and no such pair is listed.
- Each side of a difference gives that copy's sentence, or rightly says that it's lost or not in
  this branch. It names everyone who added, reworded or dropped it on that side since the ancestor,
  and nobody else.
- A new order is reported exactly when two pairs have changed places.

**Refusals**
- A refused line changes nothing in the game.

## What's only tested
- That a line is taken for the right command, and a name for the right person. That a command is
  refused only when it should be, except for `back` and `revise letter N`, where that's proved.
- That a sentence's blanks, flourishes and other words are joined into the right text. The proofs
  about testimonials stop at those parts.
- Where the flourish in your own words begins, and that the draft gets just that one. Which answers
  lose their full stop.
- That `who` and `history` print the right credits, once each and oldest first. Tests compare all
  that they print with a plain model, in random towns. The other commands' output has examples.
- That `family` and `compare` print those trees and comparisons, for the copies that you named.
  Which copies get a row, the order of the rows, and the counts of descendants. That differences and
  their names come in order, once each. Tests compare all that's printed with plain models, in
  random towns.
- That only you ever change the order of sentences.
- That copyists shorten and skip just what they chose to, and post just what they wrote. The rules
  that a rewording reads differently, that an instruction is kept, and that the duller sentence goes
  first, depend on this. That they stop skipping once the letter fits, and how dull a sentence is.
- That each change is given the motive for that kind of change, which is then filed with the copy
  and printed. That retyping a sentence as it was isn't counted as a change.
- That a reader who drops a letter "lost patience before the end" only if it was too long for them.
- That a sentence is split into the right clauses and words, in order, that the lists of words are
  those above, what each number is worth, and which words cancel a clause. The proofs about asking
  and the count take these as given. Tests compare the whole rule with a plain model.
- That `replace` changes just the words that match, and all of them, and that the draft keeps its
  blanks and flourishes. Tests compare the draft and the reply with a plain model, for every word of
  a long draft and for random words of your own. Its refusals, what becomes of a number's blank and
  the place in your testimonial have examples.
- That `who` and `history` say the same of a draft after `back` as they did before. That a draft
  counts as untouched just when it looks the same on the screen.
- Which words sway a reader, and how much, how much work a count below 100 is, and what their
  patience and their last copy hide.
- That only the testimonial forms have a blank for luck, and that `edit` refuses any testimonial.
- That letters bring no luck, that a copyist's envelopes go to different friends, and that chains
  do spread and come back.
- That no line crashes the game. Tests type random lines, and every command with 18 arguments,
  while writing, answering, studying a return or a variant, and revising a return.

## What's checked at run time
The indexes and sums that the compiler hasn't proved safe are checked as the game runs. If one were
wrong, the game would stop and not print a wrong answer.
