// The syntax that the station file and the jobs file share: blocks, each a heading at the margin
// and the lines indented below it, and the numbers and counts on those lines.
import unicode

// Something that's wrong, or looks wrong, on a line of the file.
pub data Mistake { line: Int, message: Text }

// A line without its comment. The keyword is its first word, and `rest` has its other words with
// one space between each two.
pub data Line { number: Int, keyword: Text, rest: Text }

pub data Block { heading: Line, body: List<Line> = [] }

pub fn Line.mistake(self, message: Str) -> Mistake { Mistake { line: @number, message } }

pub fn Line.read_number(self, digits: Str, at_least: Int) -> Int {
  claim if succeeds { result >= at_least }

  if digits.parse_digits(10) is some(number) and number >= at_least { return number }
  fail @mistake(
    "expected a whole number from {at_least} to {Int.max_value()}, but found \"{digits}\""
  )
}

// Reads a line such as `2 x Bearing`, where the only other lines allowed start with one of
// `other_keywords`. The x is required, or "6204 bearing" with its count forgotten would be 6,204
// bearings.
pub fn Line.read_count_and_name(self, at_least: Int, other_keywords: [Str]) -> (Int, Text) {
  ("x", some(name)) = @rest.cut(' ') else {
    others = other_keywords.map(keyword => ", or a {keyword} line").join("")
    fail @mistake("expected a count and a part, as in \"2 x Bearing\"{others}")
  }

  (@read_number(@keyword, at_least), name)
}

// These lines name nothing, so a number in their comments can't be part of a name.
const nameless_keywords: [Str] = ["vital", "needs", "costs"]

// After the first word, only a `#` that stands alone starts a comment, so that a part can be called
// "Screw #10". There's no telling whether "Screw # 10" has a number or a comment, so it's refused.
fn words_before_comment(text: Str, line_number: Int) -> List<Str> {
  if unicode.trim(text).starts_with("#") { return [] }
  var words = unicode.split_where(text, char => char.is_space()).filter(word => not word.is_empty())
  comment = words.find("#") else return words
  could_be_number = words.get(comment + 1) is some(next) and next.bytes.any(byte => byte.is_digit())
  if could_be_number and not nameless_keywords.has(words[0]) {
    fail Mistake {
      line: line_number,
      message: "this # could start a number or a comment: join the # to the number, "
        + "as in \"Screw #10\", or start the comment with a word that has no digit",
    }
  }

  words.truncate(comment)
  words
}

// Some editors start a new line at each of these and some don't, so there's no telling what's
// meant.
fn has_stray_line_break(text: Str) -> Bool {
  unicode.trim(text)
    .char_list()
    .any(char => char is '\r' | '\u{b}' | '\u{c}' | '\u{85}' | '\u{2028}' | '\u{2029}')
}

// Pasted text can hold soft hyphens and zero-width spaces, which would keep two names that look the
// same from matching. Marks that reorder a line are kept, so that they're refused.
fn without_invisible(text: Str) -> Text {
  unicode
    .split_where(text, char => unicode.is_default_ignorable(char) and not char.is_unsafe_to_print())
    .join("")
}

pub fn parse(text: Str) -> List<Block> {
  var blocks = List<Block>(), body_indent = ""
  visible = without_invisible(text)
  for index, source in visible.lines() {
    if has_stray_line_break(source) {
      fail Mistake { line: index + 1, message: "this line has a line break that isn't LF or CR LF" }
    }

    words = words_before_comment(source, index + 1)
    [keyword, ..] = words else continue
    line = Line { number: index + 1, keyword, rest: words[1..].join(" ") }
    if words.any(word => word.char_list().any(char => char.is_unsafe_to_print())) {
      fail line.mistake("this line has a character that can't be printed")
    }

    (indent, _) = unicode.split_prefix_where(source, char => char.is_space())
    if indent.is_empty() {
      blocks.push(Block { heading: line })
      continue
    }

    edit block = blocks.last() else fail line.mistake("this indented line has no heading above it")
    if block.body.is_empty() { body_indent = indent }

    // A deeper line looks nested, but wouldn't be multiplied by the count of the line above it.
    if indent != body_indent {
      fail line.mistake(
        "indent this line like the one above (to nest parts, give them an assembly of their own)"
      )
    }

    block.body.push(line)
  }

  blocks
}
