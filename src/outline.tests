test "indented lines belong to the heading above them" {
  expect parse("machine  Melt\u{a0}pump \r\n\t2 x Seal\r\n\r\nshelf Store") == [
    Block {
      heading: Line { number: 1, keyword: "machine", rest: "Melt pump" },
      body: [Line { number: 2, keyword: "2", rest: "x Seal" }],
    },
    Block { heading: Line { number: 4, keyword: "shelf", rest: "Store" } },
  ]
}

test "comments are dropped, but a name can hold a #" {
  [block] = parse("#stock\nshelf Store # by the door\n    # counted in May\n  9 x Screw #10")
    else panic("expected one block")
  expect block.heading.rest == "Store"
  expect block.body.map(line => line.rest) == ["x Screw #10"]
}

test "a line that's out of place or can't be printed is refused" {
  expect parse("\n  2 x Seal") fails Mistake { line: 2, .. }
  expect parse("machine Pump\n  2 x Motor\n    2 x Bearing") fails Mistake { line: 3, .. }
  expect parse("machine Pump\u{1b}[2J") fails Mistake { line: 1, .. }
  expect parse("machine Pump\n  \u{202e}12 x Seal") fails Mistake { line: 2, .. }
}

test "a stray carriage return doesn't turn the next line into part of a location" {
  expect parse("machine Boiler\n  location Hut\r  supplies 1 to Heat") fails Mistake { line: 2, .. }
}

// These are all that Unicode counts as ending a line.
const line_ends: [Str] = ["\n", "\r\n", "\r", "\u{b}", "\u{c}", "\u{85}", "\u{2028}", "\u{2029}"]

const rows: [Str] = [
  "# the hut",
  "machine Boiler",
  "  location Hut",
  "  supplies 1 to Heat # at most",
  "  # counted in May",
  "  2 x Seal",
  "shelf Store",
]

test "whatever ends a line, the next is read as its own line, or that place is refused" {
  end = each(line_ends)
  at = each(1..rows.size)
  blocks = parse(rows[..at].join("\n") + end + rows[at..].join("\n")) catch Mistake { line, .. } {
    expect line == at and not end.ends_with("\n")
    return
  }

  expect blocks == parse(rows.join("\n"))
}

test "a page break or another line end does no harm after a line's last word" {
  expect parse("machine Pump{each(line_ends)}\n  2 x Seal")[0].body[0].rest == "x Seal"
  expect parse("machine Pump\n\u{c}\n  2 x Seal")[0].body[0].rest == "x Seal"
}
