// Splits a plan file into statements, and reads their words. Every number's range is checked here.
import ./geometry { Point, point }

// The largest coordinate or length in a yard, in meters.
pub const max_meters = 10_000.0

pub data Mistake { line: Int, message: Text }

// One line of a plan. Reading a word removes it, so what's left at the end wasn't understood.
pub type Statement { line: Int, pub readonly keyword: Text, words: List<Text> }

pub fn split(input: [u8]) -> List<Statement> {
  var statements = List<Statement>(), line = 0
  for bytes in input.split('\n') {
    line += 1
    text = bytes.cut('#').0.utf8() else fail Mistake { line, message: "it isn't UTF-8" }
    var words = List<Text>()
    for word in text.trim_prefix("\u{feff}").words() {
      if word.char_list().any(char => char.is_unsafe_to_print()) {
        fail Mistake { line, message: "it has a control character" }
      }

      words.push(word)
    }

    if words.is_empty() { continue }
    keyword = words.remove(0)
    statements.push(Statement { line, keyword, words })
  }

  statements
}

pub fn Statement.mistake(self, message: Str) -> Mistake { Mistake { line: @line, message } }

pub fn Statement.next(edit self, what: Str) -> Text {
  if @words.is_empty() { fail @mistake("`{@keyword}` needs {what}") }
  @words.remove(0)
}

pub fn Statement.rest(edit self) -> List<Text> { replace(edit @words, []) }

pub fn Statement.finish(self) {
  if @words.first() is some(word) { fail @mistake("didn't expect `{word}`") }
}

pub fn Statement.has(self, label: Str) -> Bool { @words.any(word => word == label) }

// Returns the word after a label.
pub fn Statement.value(edit self, label: Str) -> Text {
  at = @words.find_where(word => word == label) else fail @mistake("`{@keyword}` needs `{label}`")
  _ = @words.remove(at)
  if at == @words.size { fail @mistake("`{label}` needs a value") }
  @words.remove(at)
}

pub fn Statement.number(edit self, label: Str, low: F64, high: F64) -> F64 {
  word = @value(label)
  @parse_number(word, label, low, high)
}

pub fn Statement.point(edit self, label: Str) -> Point {
  word = @value(label)
  @parse_point(word)
}

// Returns the heading in radians.
pub fn Statement.heading(edit self) -> F64 {
  word = @value("heading")
  degrees = match word {
    "east" => 0.0
    "north" => 90.0
    "west" => 180.0
    "south" => 270.0
    else => @parse_number(word, "heading", -360.0, 360.0)
  }

  degrees.to_radians()
}

pub fn Statement.parse_number(self, word: Str, what: Str, low: F64, high: F64) -> F64 {
  if word.to_float() is some(number) and low <= number <= high { return number }
  fail @mistake("{what} must be a number from {low} to {high}, not `{word}`")
}

pub fn Statement.parse_point(self, word: Str) -> Point {
  (x, some(y)) = word.cut(',') else fail @mistake("expected a point such as 3,4.5, not `{word}`")
  point(
    @parse_number(x, "x", -max_meters, max_meters),
    @parse_number(y, "y", -max_meters, max_meters),
  )
}
