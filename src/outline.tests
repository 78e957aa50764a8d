test "indented lines belong to the heading above them" {
  expect parse("machine  Melt\u{a0}pump \r\n\t2 x Seal\r\n\r\nshelf Store") == [
    Block {
      heading: Line { number: 1, keyword: "machine", rest: "Melt pump" },
      body: [Line { number: 2, keyword: "2", rest: "x Seal" }],
    },
    Block { heading: Line { number: 4, keyword: "shelf", rest: "Store" } },
  ]
}

test "comments are dropped, but a name can hold a #" {
  [block] = parse("#stock\nshelf Store # by the door\n    # counted in May\n  9 x Screw #10")
    else panic("expected one block")
  expect block.heading.rest == "Store"
  expect block.body.map(line => line.rest) == ["x Screw #10"]
}

test "a line that's out of place or can't be printed is refused" {
  expect parse("\n  2 x Seal") fails Mistake { line: 2, .. }
  expect parse("machine Pump\n  2 x Motor\n    2 x Bearing") fails Mistake { line: 3, .. }
  expect parse("machine Pump\u{1b}[2J") fails Mistake { line: 1, .. }
  expect parse("machine Pump\n  \u{202e}12 x Seal") fails Mistake { line: 2, .. }
}

test "a stray carriage return doesn't turn the next line into part of a location" {
  expect parse("machine Boiler\n  location Hut\r  supplies 1 to Heat") fails Mistake { line: 2, .. }
}

// These are all that Unicode counts as ending a line.
const line_ends: [Str] = ["\n", "\r\n", "\r", "\u{b}", "\u{c}", "\u{85}", "\u{2028}", "\u{2029}"]

const rows: [Str] = [
  "# the hut",
  "machine Boiler",
  "  location Hut",
  "  supplies 1 to Heat # at most",
  "  # counted in May",
  "  2 x Seal",
  "shelf Store",
]

test "whatever ends a line, the next is read as its own line, or that place is refused" {
  end = each(line_ends)
  at = each(1..rows.size)
  blocks = parse(rows[..at].join("\n") + end + rows[at..].join("\n")) catch Mistake { line, .. } {
    expect line == at and not end.ends_with("\n")
    return
  }

  expect blocks == parse(rows.join("\n"))
}

test "a page break or another line end does no harm after a line's last word" {
  expect parse("machine Pump{each(line_ends)}\n  2 x Seal")[0].body[0].rest == "x Seal"
  expect parse("machine Pump\n\u{c}\n  2 x Seal")[0].body[0].rest == "x Seal"
}

// There's a row for each kind of line, and whether it names something.
const commented_rows: [(Str, Bool)] = [
  ("station Ridge", true),
  ("service Heat", true),
  ("  vital", false),
  ("  needs 60 kW", false),
  ("service costs", true),
  ("  costs 3", false),
  ("machine Boiler #1", true),
  ("  location Hut", true),
  ("  supplies 1 to Heat", true),
  ("  2 x vital Seal", true),
  ("", false),
  ("  ", false),
  ("assembly Motor", true),
  ("shelf Store", true),
  ("substitute Screw", true),
  ("  replaces Nail", true),
]

// Each word is given with whether it has a digit from 0 to 9.
const comment_words: [(Str, Bool)] = [
  ("0", true),
  ("9", true),
  ("LF3000", true),
  ("4b", true),
  ("A-1/x", true),
  ("#10", true),
  ("Ø8", true),
  ("F", false),
  ("#", false),
  ("m³", false),
  ("/:", false),
]

const gaps: [Str] = [" ", "\t", "   ", "\u{a0}", " \u{200b} "]

test "a comment changes nothing, but is refused if it could be a name's number" (
  picks: List<(u8, u8)>,
) {
  words = picks.map(((word, _)) => comment_words[Int(word) % comment_words.size])
  spaces = picks.map(((_, gap)) => gaps[Int(gap) % gaps.size])
  var comment = (spaces.last() else " ") + "#"
  for at, (word, _) in words { comment.add(spaces[at] + word) }

  plain = commented_rows.map(((row, _)) => copy row)
  for at, (_, names_something) in commented_rows {
    var commented = copy plain
    commented[at].add(comment)
    if names_something and words.first() is some((_, true)) {
      expect parse(commented.join("\n")) fails Mistake { line, .. } and line == at + 1
    } else {
      expect parse(commented.join("\n")) == parse(plain.join("\n"))
    }
  }
}
