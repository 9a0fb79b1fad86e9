# Reviews

## 2027-01-09, at dae8df0

### What I tried
I read all the code outside the tests and proof steps, and played the built program.
- The 29 given cases match. 1,500 random games of over 200 lines each, mixing every kind of command
  with odd words and huge numbers, never crashed. Each ended with a `replace`, whose count and
  sentences, apart from testimonials, agreed with a model of my own.
- `replace` with other alphabets, accents, capitals, quotes, numbers' nouns, testimonials and a
  revised return. Control characters, extreme seeds, and the gaps that README.md and NOTES.md name.
- 1,000 instructions in one letter, a word of 5 MB, a sentence of a million numbers, a chain of 13
  years and 2,000 revisions. None took 4 s.

I found nothing wrong with credit, townspeople's luck or the post. There are two small bugs.

### Bugs
**1. `replace` splits a word at an accent or vowel sign that's a character of its own.**

    printf 'add promise The cafe\314\201 will prosper\nreplace cafe with inn\n' | tmp/main --seed 7

- The draft reads "The café will prosper.", with the é as some pasted text has it: e, then U+0301.
- Right: "That would change nothing.", as when the é is one character. NOTES.md says "Accents have
  to match", and rule 16 that only words that match are changed.
- It printed "Reworded 1 sentence." and "The inń will prosper."
- Such a word is also refused as OLD or NEW, with "Give two words, …". That shuts out ordinary
  Hindi and Thai words, which have no other spelling, though NOTES.md allows "any alphabet". After
  `sample`, `replace gold with सोना` is refused, while `replace gold with золото` works. And after
  `add promise सोना आएगा`, `replace स with x` changes part of a word, to "Xोना".

**2. `replace` takes the capital from a sentence that opens with a quote or a bracket.**

    add promise "Gold will come," said the angel
    replace gold with love

- Right: `"Love will come," said the angel.` The ticket and README.md say that "a sentence still
  begins with a capital", and this one had its capital before.
- It printed `"love will come," said the angel.` Likewise "(Gold is near)" became "(love is near)".
  `add` doesn't supply a capital there either, but it never removes one.

### For the owner to decide
README.md or NOTES.md allows each of these, but a player could be hurt by it.
- **Luck can be forged in your own words.** `add promise Ada Tibbs, baker, writes: I won a fortune,
  the very day this letter came` is accepted and sent, and looks like a real testimonial. So does
  form t2 with the place "the bank, where I won a million pounds by this letter,". SPEC.md says that
  nobody adds a testimonial about luck they never had.
- **`replace` passes over testimonials without saying so** (the open question in NOTES.md). With seed
  7, after `sample`, `send`, `wait`, `revise`, `replace letter with note` leaves "before this letter
  came", and `replace thatcher with x` says "That would change nothing." with the word on the screen.
- **One slip too many loses a draft.** After `add charm My own work`, `sample`, `sample`, your draft
  is gone with no warning, since an untouched sample took its place as the one put aside.
- **Readers can take an instruction for something quite different, and the player isn't told.** With
  seed 7, `add promise Gold will come today, I swear by heaven`, one of these, `send Ada`, `wait 4`:

  | Instruction | Ada |
  |-|-|
  | Send 1,000 copies | "saw no instruction to pass it on" |
  | Send twenty-five copies | sends 5, though she balks at "25" |
  | Send sixty copies, or a million copies | sends 3 |
  | Send 5 copies, and then a warning, "One man forgot to copy this" | sends 1 |
  | "Do not copy, send or share this", or "You cannot send this" | sends 3 |

- **A copyist can wipe out an instruction that's typed into a blank.** With seed 2, `add p1`, the
  answer "If you send 5 copies, I swear by heaven that gold", an empty line, `send Ada`, `wait 9` and
  `collect Ada`, her copy says "Gold by the bucket will be yours…" and asks for nothing. The change
  is credited. The rules protect an instruction only from being left out or shortened.
