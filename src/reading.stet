// Turns the text of a station file into a Station. README.md describes the format.
import unicode
import ./counting { Assemblies, Contents, Count }
import ./outline { Block, Line }
import ./station { Holder, Kind, Station }

table Heading | has_body: Bool {
  station     | false
  assembly    | true
  machine     | true
  shelf       | true
}

type Section { kind: Heading, heading: Line, body: List<Line> }

fn Section.name(self) -> Str { @heading.rest }

fn Section.of(block: Block) -> Section {
  heading = block.heading
  kind = Heading.from_name(heading.keyword) else {
    keywords = Heading.all.map(each => each.name).join(", ")
    fail heading.mistake("a line at the margin has to start with one of: {keywords}")
  }

  if heading.rest.is_empty() { fail heading.mistake("this {kind.name} needs a name") }
  if not kind.has_body and block.body.first() is some(line) {
    fail line.mistake("nothing can be indented under a {kind.name} line")
  }

  Section { kind, heading, body: block.body }
}

fn refuse_repeated_names(sections: [Section]) {
  var first_lines = Map<Text, Int>()
  for section in sections {
    first = first_lines.get_or_insert(unicode.name_key(section.name()), section.heading.number)
    if first != section.heading.number {
      fail section.heading.mistake("\"{section.name()}\" is already listed on line {first}")
    }
  }
}

// Returns the line that starts with `keyword`, of which there may be only one.
fn only_line(lines: [Line], keyword: Str) -> Line? {
  matching = lines.filter(line => line.keyword == keyword)
  if matching.get(1) is some(second) { fail second.mistake("there's already a {keyword} line") }
  matching.first()
}

fn read_number(line: Line, digits: Str, at_least: Int) -> Int {
  claim if succeeds { result >= at_least }

  if digits.parse_digits(10) is some(number) and number >= at_least { return number }
  fail line.mistake(
    "expected a whole number from {at_least} to {Int.max_value()}, but found \"{digits}\""
  )
}

// Gives each part and assembly the spelling with which it was first read.
type Spellings { by_key: Map<Text, Text> = Map() }

fn Spellings.of(edit self, name: Str) -> Text {
  @by_key.get_or_insert(unicode.name_key(name), name)
}

// Reads the lines such as `2 x Bearing`. Every other line has to start with one of
// `other_keywords`. The x is required, or "6204 bearing" with its count forgotten would be 6,204
// bearings.
fn read_contents(section: Section, other_keywords: [Str], edit spellings: Spellings) -> Contents {
  var contents = Contents()
  for line in section.body {
    if other_keywords.has(line.keyword) { continue }
    ("x", some(name)) = line.rest.cut(' ') else {
      others = other_keywords.map(keyword => ", or a {keyword} line").join("")
      fail line.mistake("expected a count and a part, as in \"2 x Bearing\"{others}")
    }

    // A shelf can run out of something that's still on its list.
    listed = read_number(line, line.keyword, if section.kind is :shelf { 0 } else { 1 })
    count = Count.of(listed) else continue
    part = spellings.of(name)
    contents[part] = count.checked_add(contents.get(part) else 0)
      else fail line.mistake("there are too many of \"{part}\" to count")
  }

  contents
}

fn read_assemblies(sections: [Section], edit spellings: Spellings) -> Assemblies {
  refuse_repeated_names(sections)
  var definitions = Map<Text, Contents>()
  for section in sections {
    // An empty one would vanish from the cards of the machines that hold it.
    if section.body.is_empty() { fail section.heading.mistake("this assembly lists no parts") }
    name = spellings.of(section.name())
    definitions[name] = read_contents(section, [], edit spellings)
  }

  Assemblies(definitions) catch counting.Loop { names } {
    first = definitions.keys().find(names[0]) else panic("a loop is made of defined assemblies")
    chain = names.join(" > ")
    fail sections[first].heading.mistake("this assembly holds itself: {chain} > {names[0]}")
  }
}

fn read_holder(section: Section, assemblies: Assemblies, edit spellings: Spellings) -> Holder {
  kind: Kind = if section.kind is :shelf { :shelf } else { :machine }
  contents = read_contents(section, ["location"], edit spellings)
  parts = assemblies.count_parts(contents) catch counting.TooMany { name } {
    fail section.heading.mistake("there are too many of \"{name}\" to count")
  }

  location = only_line(section.body, "location")
  if location is some(line) and line.rest.is_empty() { fail line.mistake("the location is blank") }
  Holder { name: section.name(), kind, location: location?.rest, parts }
}

pub fn parse(text: Str) -> Station {
  sections = outline.parse(text).map(block => Section.of(block))
  title = only_line(sections.map(section => section.heading), "station")

  var spellings = Spellings {}
  assemblies = read_assemblies(sections.filter(each => each.kind is :assembly), edit spellings)

  holder_sections = sections.filter(each => each.kind is :machine | :shelf)
  refuse_repeated_names(holder_sections)
  holders = holder_sections.map(section => read_holder(section, assemblies, edit spellings))

  Station { name: title?.rest, holders }
}
