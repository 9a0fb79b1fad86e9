// What the player can type.
import ./page { Page }
import ./refusal { Refusal }

pub table Command | arguments: Str | purpose: Str {
  sample          | ""             | "start from a ready-made letter"
  new             | ""             | "start from a blank page"
  forms           | "[KIND]"       | "list the sentences you can build with"
  add             | "FORM"         | "add one and fill in its blanks, as in `add p1`, or write your own, as in `add warning Beware of geese`"
  edit            | "N [WORDS]"    | "fill in sentence N again, or rewrite it"
  replace         | "OLD with NEW" | "change a word throughout your letter, except in testimonials, as in `replace gold with love`"
  cut             | "N"            | "take sentence N out"
  move            | "N TO"         | "put sentence N somewhere else"
  draft           | ""             | "look at your letter"
  back            | ""             | "take up the draft that `new`, `sample` or `revise` put aside"
  send            | "[NAME, ...]"  | "post it to eight people, or to those you name"
  wait            | "[DAYS]"       | "let time pass, until there's news for you"
  mailbox         | ""             | "list the copies that have come back"
  read            | "[COPY]"       | "open one of them, as in `read 1` or `read envelope 1`, or a variant, as in `read variant 1`"
  who             | "N"            | "ask who changed sentence N of the letter in view"
  history         | ""             | "see every change to it, including what was lost"
  revise          | "[COPY]"       | "make a copy your draft, as in `revise envelope N`, `revise variant N` or `revise letter N`"
  collect         | "NAME"         | "borrow the last copy that they wrote, as your next variant, once a day"
  family          | ""             | "see how your envelopes and variants descend from your letters"
  compare         | "A with B"     | "see how two copies differ, and who made them differ. Each is `envelope N` (or just N), `variant N` or `letter N`"
  notebook        | ""             | "see the kinds of change that you've collected"
  news            | ""             | "hear how far your letters have spread, and why not further"
  town            | ""             | "list the townspeople"
  visit           | "NAME"         | "call on one, and hear of their luck"
  help            | ""             | "show this list"
  quit            | ""             | "leave town for good"
}

pub fn Command.acts_on_draft(self) -> Bool {
  self is :add | :edit | :replace | :cut | :move | :send
}

// Splits a line into its command and the rest.
pub fn parse(line: Str) -> (Command, Str) {
  (word, rest) = first_word(line)
  command = Command.from_name(word.lower_ascii())
    else fail Refusal { message: "I don't know \"{word}\". Type `help` for the commands." }
  if command.arguments.is_empty() and not rest.is_empty() {
    fail Refusal { message: "Type `{command.name}` by itself." }
  }

  (command, rest)
}

pub fn first_word(line: Str) -> (Str, Str) {
  (word, rest) = line.cut(' ')
  (word, rest else "")
}

pub fn help(edit page: Page) {
  for command in Command.all {
    page.item("  {command.name} {command.arguments}  ".pad_end(20), command.purpose)
  }
}
