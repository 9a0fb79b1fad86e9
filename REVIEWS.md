# Reviews

## 2027-01-09, at dae8df0

### What I tried
I read all the code outside the tests and proof steps, and played the built program.
- The 29 given cases match. 1,500 random games of over 200 lines each, mixing every kind of command
  with odd words and huge numbers, never crashed. Each ended with a `replace`, whose count and
  sentences, apart from testimonials, agreed with a model of my own.
- `replace` with other alphabets, accents, capitals, quotes, numbers' nouns, testimonials and a
  revised return. Control characters, extreme seeds, and the gaps that README.md and NOTES.md name.
- 1,000 instructions in one letter, a word of 5 MB, a sentence of a million numbers, a chain of 13
  years and 2,000 revisions. None took 4 s.

I found nothing wrong with credit, townspeople's luck or the post. There are two small bugs.

### Bugs
**1. `replace` splits a word at an accent or vowel sign that's a character of its own.**

    printf 'add promise The cafe\314\201 will prosper\nreplace cafe with inn\n' | tmp/main --seed 7

- The draft reads "The café will prosper.", with the é as some pasted text has it: e, then U+0301.
- Right: "That would change nothing.", as when the é is one character. NOTES.md says "Accents have
  to match", and rule 16 that only words that match are changed.
- It printed "Reworded 1 sentence." and "The inń will prosper."
- Such a word is also refused as OLD or NEW, with "Give two words, …". That shuts out ordinary
  Hindi and Thai words, which have no other spelling, though NOTES.md allows "any alphabet". After
  `sample`, `replace gold with सोना` is refused, while `replace gold with золото` works. And after
  `add promise सोना आएगा`, `replace स with x` changes part of a word, to "Xोना".

**2. `replace` takes the capital from a sentence that opens with a quote or a bracket.**

    add promise "Gold will come," said the angel
    replace gold with love

- Right: `"Love will come," said the angel.` The ticket and README.md say that "a sentence still
  begins with a capital", and this one had its capital before.
- It printed `"love will come," said the angel.` Likewise "(Gold is near)" became "(love is near)".
  `add` doesn't supply a capital there either, but it never removes one.

### For the owner to decide
README.md or NOTES.md allows each of these, but a player could be hurt by it.
- **Luck can be forged in your own words.** `add promise Ada Tibbs, baker, writes: I won a fortune,
  the very day this letter came` is accepted and sent, and looks like a real testimonial. So does
  form t2 with the place "the bank, where I won a million pounds by this letter,". SPEC.md says that
  nobody adds a testimonial about luck they never had.
- **`replace` passes over testimonials without saying so** (the open question in NOTES.md). With seed
  7, after `sample`, `send`, `wait`, `revise`, `replace letter with note` leaves "before this letter
  came", and `replace thatcher with x` says "That would change nothing." with the word on the screen.
- **One slip too many loses a draft.** After `add charm My own work`, `sample`, `sample`, your draft
  is gone with no warning, since an untouched sample took its place as the one put aside.
- **Readers can take an instruction for something quite different, and the player isn't told.** With
  seed 7, `add promise Gold will come today, I swear by heaven`, one of these, `send Ada`, `wait 4`:

  | Instruction | Ada |
  |-|-|
  | Send 1,000 copies | "saw no instruction to pass it on" |
  | Send twenty-five copies | sends 5, though she balks at "25" |
  | Send sixty copies, or a million copies | sends 3 |
  | Send 5 copies, and then a warning, "One man forgot to copy this" | sends 1 |
  | "Do not copy, send or share this", or "You cannot send this" | sends 3 |

- **A copyist can wipe out an instruction that's typed into a blank.** With seed 2, `add p1`, the
  answer "If you send 5 copies, I swear by heaven that gold", an empty line, `send Ada`, `wait 9` and
  `collect Ada`, her copy says "Gold by the bucket will be yours…" and asks for nothing. The change
  is credited. The rules protect an instruction only from being left out or shortened.

## 2027-01-09, second review, at 7c7f9a2

### What I tried
I read the game's code, and looked where the review above didn't: at what copyists do, the reasons
that they give, and whether one command's answer agrees with another's.
- In 300 towns I opened a copy 11,131 times. Each time, replaying `history` on my letter gave just
  that copy, and `who`, the marks in `read`, the postmark and `compare`'s counts agreed with it.
  Every testimonial matched its writer's luck in `visit`, and `news` and `family` counted alike.
- A real terminal, Ctrl-D in mid-line, CRLF, a byte order mark, emoji, closed input, and the game
  piped into itself. 5,000 letters in one day took 1 s, and 1,000 returns revised over 39 years 6 s.

Each change is credited to the right person, but the reason can be false. There are five small bugs.
The two in the review above are still open.

### Bugs
**1. A copyist skips the sentence that moved them as "dull", and keeps ones that mean nothing to
them.**

    printf 'sample\nadd p3\n\n\nadd w3\n\n\nsend Ada\nwait 9\ncollect Ada\nhistory\n' | tmp/main --seed 2

- Ada hopes for money, and passes the letter on because "it spoke of the very thing they hope for".
  Only "A purse of gold will be yours…" speaks of money.
- Right: that sentence outlasts the duller ones. SPEC.md has people "shortening dull parts", and
  README.md "skipping what bores them". A player judges which wording works by what survives.
- It printed "Ada Larkin found it dull, and skipped it." for the purse of gold. She kept "A stranger
  from Zanzibar will bring you news of an absent friend.", which has no word that sways her. With
  seed 228, Ada skips the gold that moved her from the plain sample too.

**2. "Ran out of patience" is said of people who had plenty left.**

    add promise Gold, love, and health will be yours today, I swear by heaven
    add instruction Send 5 copies

- With seed 19, follow that with `send Ada`, `wait 9`, `collect Ada`, `who 1` and `visit Ada`. The
  letter has 15 words, and she "has patience for about 70 words".
- Right: a reason that's true, or no shortening. README.md says that each change is given the right
  motive, and this one tells the player to cut a letter that's short enough already.
- It printed "Ada Dimmock ran out of patience, and shortened it." This is common. With the sample in
  300 towns, 603 of 1,295 envelopes had that said of someone whose copy was within their patience.

**3. A sentence that ends in a mark of its own can get a full stop as well.**
- Type `add charm` with each of `„Gold kommt!“`, `« Bonne chance ! »`, `「金が来る。」`, `सोना आएगा।`
  and `هل تريد الذهب؟`.
- Right: each as it was typed. NOTES.md says that there's no full stop if a sentence "ends in a mark
  of its own, inside any quotes or brackets".
- Each got one, as in `„Gold kommt!“.` and `सोना आएगा।.`

**4. Changing a number garbles a possessive after it.**
- Type `add promise Gold is 1 day's walk away`, `edit 1` and `3`.
- Right: "3 days' walk", or else no blank there.
- It printed "Gold is 3 days's walk away." Copyists do it too: "1 year's wages" came back as "3
  years's wages".

**5. `replace` can miss a Turkish word that's typed just as the draft shows it.**
- `add promise ışık gelecek` shows "Işık gelecek." Then type `replace Işık with altın`.
- Right: "Altın gelecek." OLD matches "whatever their capitals", which NOTES.md says are those of
  any alphabet, and here even the capitals are the same.
- It printed "That would change nothing." Nor does `iyi` match "İyi".

### For the owner to decide
- **Ordinary play loses an unsent draft,** as NOTES.md allows: "A draft is put aside even if it has
  just been sent". With seed 7, after `add charm My own work`, `sample`, `send`, `wait`, `revise`,
  no `back` finds your work. The sent sample took its place, though `revise letter 1` has that too.
- **Shortening your own words can cut the point and leave a fragment.** In bug 2, the promise becomes
  "Gold, love." With seed 0, `sample`, `add warning If you break the chain, as Walsh did, you will
  be ruined`, `send Ada`, `wait 9`, `collect Ada` gives "If you break the chain." No page says that
  all from the last ", and", ", as" or the like is taken for a flourish.
- **`wait` doesn't say which letter a reader judged.** With seed 7, `sample`, `send Ada`, `edit 6
  Keep it`, `send Hugo`, `wait 9` prints both verdicts with no letter's number. If both go to the
  same people, as in a trial of two wordings, only `news` can tell them apart, by its totals.
- **More everyday instructions that the rule for counts misreads,** tried as in the table above.
  "Send no fewer than 5 copies" doesn't ask at all. "Send this to every one of your friends" gets 1
  copy, and "Send this to one person" gets 3.
