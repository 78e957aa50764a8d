// Lays out plain text for printing.
import unicode
import unicode/wrapping

const width = 78

pub type Page { pub readonly text: Text }

pub fn Page.new(title: Str, subtitle: Str) -> Page {
  rule = "=".repeat(width) + "\n"
  var page = Page { text: rule }
  page.paragraph(title)
  page.paragraph(subtitle)
  page.text.add(rule)
  page
}

pub fn Page.blank_line(edit self) { @text.add("\n") }

pub fn Page.paragraph(edit self, text: Str) { @item("", text) }

// Wraps the text to the right of its marker, such as "  1. ".
pub fn Page.item(edit self, marker: Str, text: Str) {
  margin = " ".repeat(marker.size)
  rows =
    wrapping.at_spaces(text, F64(width - marker.size), word => F64(unicode.display_width(word)))
  for at, row in rows { @text.add("{if at == 0 { marker } else { margin }}{row}\n") }
}

// A form feed makes a printer start each page on a new sheet.
pub fn join(pages: [Page]) -> Text { pages.map(page => page.text).join("\u{c}\n") }
