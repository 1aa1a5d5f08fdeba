// One line of a site file, such as `path width=3 headroom=2.5 -9,4 9,4`. It has a keyword, and then
// named settings and bare words in any order.
import ./site { Number }

// What's wrong with a site file. There's no line if the mistake is that one is missing.
pub data Mistake { line: Int?, message: Text }

pub fn Mistake.describe(self) -> Text {
  if @line is some(line) { "line {line}: {@message}" } else { @message }
}

// Each setting or word is removed as it's read, so that `finish` can refuse whatever is left.
pub type Statement {
  pub readonly line: Int,
  pub readonly keyword: Text,
  settings: Map<Text, Text> = Map(),
  words: List<Text> = [],
}

// An editor may start a new line at any of these, so what follows one after a # wouldn't look like
// part of the comment.
const other_line_breaks: List<Text> = ["\r", "\u{b}", "\u{c}", "\u{85}", "\u{2028}", "\u{2029}"]

// Returns none for a line that's blank, or is only a comment.
pub fn Statement.parse(line: Int, text: Str) -> Statement? {
  if other_line_breaks.any(mark => text.trim().contains(mark)) {
    fail Mistake { line, message: "lines have to end with LF or CR LF, and this one hides another" }
  }

  (content, _) = text.cut('#')
  words = content.words().list()
  var statement = Statement { line, keyword: try words.first() }
  for word in words[1..] {
    (name, some(value)) = word.cut('=') else {
      statement.words.push(word)
      continue
    }

    if statement.settings.has(name) { fail statement.mistake("{name}= is given twice") }
    statement.settings[name] = value
  }

  statement
}

pub fn Statement.mistake(self, message: Str) -> Mistake { Mistake { line: @line, message } }

pub fn Statement.has(self, name: Str) -> Bool { @settings.has(name) }

fn Statement.take_setting(edit self, name: Str) -> Text {
  @settings.swap_remove(name) else fail @mistake("{@keyword} needs {name}=")
}

pub fn Statement.number(edit self, name: Str, low: Number, high: Number) -> Number {
  claim if succeeds { low <= result <= high }

  if Number.read(@take_setting(name)) is some(number) and low <= number <= high { return number }
  range = "{low.text().without_trailing_zeros()} to {high.text().without_trailing_zeros()}"
  fail @mistake("{name}= must be a number from {range}, with at most 3 decimal places")
}

pub fn Statement.whole_number(edit self, name: Str, low: Int, high: Int) -> Int {
  claim if succeeds { low <= result <= high }

  if @take_setting(name).to_int() is some(number) and low <= number <= high { return number }
  fail @mistake("{name}= must be a whole number from {low} to {high}")
}

pub fn Statement.take_words(edit self) -> List<Text> { replace(edit @words, []) }

pub fn Statement.finish(self) {
  if @words.first() is some(word) { fail @mistake("expected name=value, but found {word}") }
  if @settings.keys().first() is some(name) { fail @mistake("{@keyword} has no setting {name}=") }
}
