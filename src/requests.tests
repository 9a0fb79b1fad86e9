test "instructions in the player's own words" {
  expect request_in("Within 3 days, FORWARD this to seven people!") == 7
  expect request_in("Make a dozen copies.") == 12
  expect request_in("Pass it on.") == 3
  expect request_in("Send 99999999999999999999999 copies.") == Int.max_value()
  expect request_in(each("Do not copy this.", "Don't send it.", "Send no money.", "Send 0 copies."))
    is none
}

// The claims share their lists of words with the code, so these tests spell the words out again.
const counted = "copy copies friend friends people persons others neighbors neighbours times"

test "each asking word asks, and a word like one doesn't" {
  for word in "send copy copies pass post mail forward share".words() {
    expect request_in("Kindly {word} this.") == 3
    expect request_in("Kindly {word.upper_ascii()} this.") == 3
  }

  expect request_in("Kindly {each("sent", "sends", "passing", "postman", "give")} this.") is none
}

test "each number has its value" {
  numbers = "one two three four five six seven eight nine ten eleven twelve thirteen fourteen fifteen sixteen seventeen eighteen nineteen twenty"
  for at, word in numbers.words().list() { expect request_in("Send {word} copies.") == at + 1 }

  larger = [
    ("dozen", 12),
    ("thirty", 30),
    ("forty", 40),
    ("fifty", 50),
    ("hundred", 100),
    ("thousand", 1000),
  ]
  for (word, value) in larger { expect request_in("Send a {word} copies.") == value }

  expect request_in("Send zero copies.") is none
  expect request_in("Send 007 copies.") == 7
  expect request_in("Send {each("sixty", "million", "7th")} copies.") == 3
}

test "punctuation splits words, and numbers too" {
  expect request_in("Quick,send(5)copies!") == 5
  expect request_in("Send twenty-five copies.") == 5
  expect request_in("Send 1,000 copies.") is none
}

test "a clause is canceled from two words before its first asking word, or one after" {
  gap = each(0..=3)
  dears = "dear ".repeat(gap)
  expect (request_in("{each("Not", "Never", "No", "Don't", "Don’t")} {dears}send it.") is none)
    == (gap < 2)
  expect (request_in("Send {dears}{each("no", "nothing")} more.") is none) == (gap == 0)
}

// What may come before an asking word. `words` has an x for each of its words that cancels, a dash
// for each that doesn't, and a comma where a clause ends.
table Opening | text: Str     | words: Str {
  plain_not   | "NOT"         | "x"
  never_ever  | "never ever"  | "x-"
  plain_no    | "No"          | "x"
  paused      | "never, ever" | "x,-"
  exclaimed   | "No!"         | "x,"
  typed       | "don't"       | "-x"
  capitals    | "WON'T"       | "-x"
  curly       | "can’t"       | "-x"
  backward    | "can‘t"       | "-x"
  modifier    | "mustnʼt"     | "-x"
  grave       | "don`t"       | "-x"
  acute       | "don´t"       | "-x"
  quoted      | "'shan't'"    | "-x"
  doubled     | "needn't've"  | "-x-"
  initial     | "T"           | "-"
  stopped     | "T."          | "-,"
  shirt       | "T-shirts"    | "--"
  archaic     | "'t"          | "-"
  possessive  | "Ben's"       | "--"
  ends_in_n   | "win"         | "-"
  lookalikes  | "knot note"   | "--"
  nothing     | "nothing"     | "-"
}

test "only not, never, no and n't cancel, and only from the two words before in the clause" {
  (first, second) = (each(Opening.all), each(Opening.all))
  before = "{first.words}{second.words}"
  is_canceled = (before.cut_last(',').1 else before).last_bytes(2).has('x')
  expect request_in("{first.text} {second.text} send 5 copies.")
    == if is_canceled { none } else { 5 }
}

test "only a clause's first asking word can be canceled" {
  expect request_in("Send 5 copies{each(",", "")} and do not post them late.") == 5
  expect request_in("Do not mail this but send 5 copies.") is none
  expect request_in("Do not mail this, but send 5 copies.") == 5
  expect request_in("Do not copy, send or share this.") == 3
}

test "a canceled clause's words still stand between a number and its counted word" {
  expect request_in("Send 7, but no copies.") == 7
  expect request_in("Send 7, not 9 copies.") == 3
  expect request_in("Send 7; never send to friends.") == 3
}

test "each of the eight marks ends a clause, and no other does" {
  space = each("", " ")
  for mark in ". , ; : ! ? … —".words() {
    expect request_in("Never{mark}{space}send 5 copies.") == 5
    expect request_in("Send{mark}{space}no fewer than 5 copies.") == 5
    expect request_in("Pass it on{mark}{space}don't send 9 copies.") == 3
  }

  for mark in "- – ( ) \" ' / 。".words() {
    expect request_in("Never{mark}{space}send 5 copies.") is none
    expect request_in("Send{mark}{space}no fewer than 5 copies.") is none
    expect request_in("Pass it on{mark}{space}don't send 9 copies.") == 9
  }
}

// One of each kind of word that README.md's rule tells apart, and a mark.
table Piece | text: Str | number: Int? {
  negation  | "not"     | none
  no        | "no"      | none
  nothing   | "nothing" | none
  send      | "send"    | none
  copies    | "copies"  | none
  friends   | "friends" | none
  days      | "days"    | none
  zero      | "0"       | 0
  five      | "5"       | 5
  seven     | "seven"   | 7
  filler    | "dear"    | none
  mark      | ","       | none
}

// A plain model of that rule, which shares nothing with the code.
fn is_in_canceled_clause(pieces: [Piece], at: Int) -> Bool {
  var start = at, end = at
  while start > 0 and pieces[start - 1] is not :mark { start -= 1 }
  while end < pieces.size and pieces[end] is not :mark { end += 1 }
  for verb in start..end {
    if pieces[verb] is not :send | :copies { continue }
    return pieces[max(start, verb - 2)..verb].any(piece => piece is :negation | :no)
      or (verb + 1 < end and pieces[verb + 1] is :no | :nothing)
  }

  false
}

fn modeled_count(pieces: [Piece]) -> Int? {
  for at, piece in pieces {
    if piece.number is none or is_in_canceled_clause(pieces, at) { continue }
    following = pieces[at + 1..].filter(next => next is not :mark)
    decisive =
      following.first_items(5).first_where(next => next is not :negation | :no | :nothing | :filler)
    if decisive is some(:copies | :friends) { return piece.number }
  }

  none
}

fn expect_read_by_the_rule(pieces: [Piece]) {
  text = pieces.map(piece => piece.text).join(" ")
  count = modeled_count(pieces)
  var asks = false
  for at, piece in pieces {
    if piece is :send | :copies and not is_in_canceled_clause(pieces, at) { asks = count != 0 }
  }

  expect (text, request_in(text)) == (text, if asks { count else 3 } else { none })

  // It overrules an earlier instruction only if it asks and has a count.
  expect (text, copies_asked(["Send 2 copies.", text]))
    == (text, if asks { count else 2 } else { 2 })
}

test "every sentence of four words or marks is read by the rule" {
  for a in Piece.all {
    for b in Piece.all {
      for c in Piece.all {
        for d in Piece.all { expect_read_by_the_rule([a, b, c, d]) }
      }
    }
  }
}

test "a sentence of any clauses is read by the rule" (clauses: List<List<Piece>>) {
  expect_read_by_the_rule(clauses.flat_map(clause => clause.first_items(6) + [Piece.mark]))
}

test "a counted word is found up to five words after its number, and no further" {
  noun = each(counted.words().list())
  gap = each(0..=6)
  expect request_in("Send this to 7 {"dear ".repeat(gap)}{noun}.") == if gap < 5 { 7 } else { 3 }
}

test "other words aren't counted" {
  expect request_in("Send 7 good {each("letters", "person", "neighbor", "time", "friendships")}.")
    == 3
}

test "an asking word or a word of time parts a number from its counted word" {
  parting = "send pass post mail forward share minute minutes hour hours day days week weeks month months year years"
  before = each(0..=3)
  between = "{"dear ".repeat(before)}{each(parting.words().list())} {"dear ".repeat(3 - before)}"
  expect request_in("Send 7 {between}friends.") == 3
  expect request_in("Send 7 {between}friends, or 2 others.") == 2
}

test "the count is the first number that has a counted word to itself" {
  expect request_in("Send this to 4 or FIVE of your friends.") == 5
  expect request_in("Send 2 neat copies to 6 good friends.") == 2
  expect request_in("Within 2 weeks, send this to 6 of your friends.") == 6
  expect request_in("To 6 of your friends, send this.") == 6
  expect request_in("Send this to friends, 6.") == 3
}

test "a count doesn't make a sentence ask" {
  expect request_in(
    each(
      "I have 5 good friends.",
      "Don't send this to 5 of your friends.",
      "Send this to 0 of your friends.",
    )
  ) is none
}
