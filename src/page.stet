// The lines of one reply, wrapped to fit a terminal.
import unicode
import unicode/wrapping

const width = 78

pub type Page { pub readonly lines: List<Text> }

pub fn Page.new() -> Page { Page { lines: [] } }

pub fn Page.say(edit self, text: Str) { @item("", text) }

pub fn Page.gap(edit self) { @lines.push("") }

// Hangs the text beside its label.
pub fn Page.item(edit self, label: Str, text: Str) {
  indent = unicode.display_width(label)
  flowing = text.replace("\n", " ")
  rows = wrapping.at_spaces(flowing, F64(width - indent), word => F64(unicode.display_width(word)))
  for at, row in rows {
    @lines.push(if at == 0 { "{label}{row}" } else { "{" ".repeat(indent)}{row}" })
  }
}

// `at` counts from 0, and the player counts from 1.
pub fn Page.numbered(edit self, at: Int, text: Str, mark: Str = " ") {
  @item("{mark}{"{at + 1}".pad_start(3)}. ", text)
}
