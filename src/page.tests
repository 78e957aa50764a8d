test "a long item wraps under its own first word" {
  var page = Page { text: "" }
  page.item("  1. ", "Ölfilter ".repeat(9))
  expect page.text == "  1. " + "Ölfilter ".repeat(7) + "Ölfilter\n     Ölfilter\n"
}
