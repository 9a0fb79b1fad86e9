// How the game turns down a line that it can't act on.
import ./sentence { Positive }

pub data Refusal { message: Text }

pub fn positive(typed: Str) -> Positive {
  if typed.to_int() is some(number) and number >= 1 { return number }
  is_huge = typed.to_int() is none and typed.size > 0 and typed.bytes.all(byte => byte.is_digit())
  fail Refusal {
    message: if is_huge {
      "Nobody can count that high."
    } else {
      "Give a whole number, from 1 up."
    },
  }
}

// Turns the number that the player gave to one of `count` things into its position.
pub fn position(typed: Str, count: Size, noun: Str) -> Size {
  claim if succeeds { result < count }

  if count == 0 { fail Refusal { message: "There's no {noun} yet." } }
  if typed.to_int() is some(number) and 1 <= number <= count { return number - 1 }
  fail Refusal { message: "Which {noun}? Give a number from 1 to {count}." }
}
