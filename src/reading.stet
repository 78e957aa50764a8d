// Turns the text of a station file into a Station. README.md describes the format.
import unicode
import ./counting { Assemblies, Contents, Count }
import ./outline { Block, Line }
import ./spelling { Spellings }
import ./station { Holder, HolderId, Importance, Kind, Service, Station, Substitution, Supply }

type Heading = station | service | machine | assembly | shelf | substitute

type Section { kind: Heading, heading: Line, body: List<Line> }

fn Section.name(self) -> Str { @heading.rest }

fn Section.of(block: Block) -> Section {
  heading = block.heading
  kind = Heading.from_name(heading.keyword) else {
    keywords = Heading.all.map(each => each.name).join(", ")
    fail heading.mistake("a line at the margin has to start with one of: {keywords}")
  }

  if heading.rest.is_empty() { fail heading.mistake("this {kind.name} needs a name") }
  if kind is :station and block.body.first() is some(line) {
    fail line.mistake("nothing can be indented under a station line")
  }

  Section { kind, heading, body: block.body }
}

fn refuse_repeated_names(sections: [Section]) {
  var first_lines = Map<Text, Int>()
  for section in sections {
    first = first_lines.get_or_insert(unicode.name_key(section.name()), section.heading.number)
    if first != section.heading.number {
      fail section.heading.mistake("\"{section.name()}\" is already listed on line {first}")
    }
  }
}

// Returns the line that starts with `keyword`, of which there may be only one.
fn only_line(lines: [Line], keyword: Str) -> Line? {
  matching = lines.filter(line => line.keyword == keyword)
  if matching.get(1) is some(second) { fail second.mistake("there's already a {keyword} line") }
  matching.first()
}

// Reads the parts lists of assemblies, machines and shelves. `listed_keys` has the name key of all
// that they list, even with a count of 0, which shows the assemblies that nothing lists.
type ListReader { spellings: Spellings = Spellings(), listed_keys: Set<Text> = Set() }

// Reads every line that doesn't start with one of `other_keywords`.
fn ListReader.read_contents(edit self, section: Section, other_keywords: [Str]) -> Contents {
  var contents = Contents()
  for line in section.body {
    if other_keywords.has(line.keyword) { continue }

    // A shelf can run out of something that's still on its list.
    at_least = if section.kind is :shelf { 0 } else { 1 }
    (listed, name) = line.read_count_and_name(at_least, other_keywords)
    @listed_keys.add(unicode.name_key(name))
    count = Count.of(listed) else {
      // Such a line doesn't choose the spelling that's printed.
      @spellings.record(name, line.number)
      continue
    }

    part = @spellings.adopt(name, line.number)
    contents[part] = count.checked_add(contents.get(part) else 0)
      else fail line.mistake("there are too many of \"{part}\" to count")
  }

  contents
}

fn ListReader.read_assemblies(edit self, sections: [Section]) -> Assemblies {
  refuse_repeated_names(sections)
  var definitions = Map<Text, Contents>()
  for section in sections {
    // An empty one would vanish from the cards of the machines that hold it.
    if section.body.is_empty() { fail section.heading.mistake("this assembly lists no parts") }
    name = @spellings.adopt(section.name(), section.heading.number)
    definitions[name] = @read_contents(section, [])
  }

  Assemblies(definitions) catch counting.Loop { names } {
    first = definitions.keys().find(names[0]) else panic("a loop is made of defined assemblies")
    chain = names.join(" > ")
    fail sections[first].heading.mistake("this assembly holds itself: {chain} > {names[0]}")
  }
}

fn ListReader.read_holder(edit self, section: Section, assemblies: Assemblies) -> Holder {
  kind: Kind = if section.kind is :shelf { :shelf } else { :machine }
  keywords: List<Str> = if kind is :shelf { ["location"] } else { ["location", "supplies"] }
  contents = @read_contents(section, keywords)
  parts = assemblies.count_parts(contents) catch counting.TooMany { name } {
    fail section.heading.mistake("there are too many of \"{name}\" to count")
  }

  location = only_line(section.body, "location")
  if location is some(line) and line.rest.is_empty() { fail line.mistake("the location is blank") }
  Holder { name: section.name(), kind, location: location?.rest, parts }
}

// There's no default, so a forgotten `vital` can't make a service's machines free to strip.
fn read_importance(section: Section) -> Importance {
  match (only_line(section.body, "vital"), only_line(section.body, "costs")) {
    (some(vital), none) if vital.rest.is_empty() => :vital
    (none, some(costs)) => :ordinary(costs.read_number(costs.rest, 0))
    else => fail section.heading.mistake(
      "this service needs either the line \"vital\" or a line such as \"costs 5\""
    )
  }
}

// A digit straight after a letter is part of a name, as in m3 or CO2, unless the letter is an x.
fn has_number(unit: Str) -> Bool {
  var previous: Char = ' '
  for char in unit.chars {
    is_numeral = unicode.category(char) is :decimal_number | :letter_number | :other_number
    if is_numeral and (not unicode.is_letter(previous) or previous is 'x' | 'X') { return true }
    previous = char
  }

  false
}

fn read_service(section: Section) -> Service {
  if section.body.first_where(line => line.keyword is not "needs" | "vital" | "costs")
      is some(line) {
    fail line.mistake("expected a needs, vital or costs line")
  }

  needs = only_line(section.body, "needs")
    else fail section.heading.mistake("this service needs a line such as \"needs 60 kW\"")
  (amount, unit) = needs.rest.cut(' ')

  // Otherwise "needs 1 200 L" would be a need of 1, and "needs 2 x 40 kW" a need of 2, which almost
  // any one machine could meet.
  if unit is some(words) and has_number(words) {
    fail needs.mistake("write the need as one number without spaces, and put no other in its unit")
  }

  Service {
    name: section.name(),
    importance: read_importance(section),
    needs: needs.read_number(amount, 1),
    unit,
  }
}

// Returns the services by their name keys, with no supplies yet.
fn read_services(sections: [Section]) -> Map<Text, Service> {
  refuse_repeated_names(sections)
  Map.of(sections, section => (unicode.name_key(section.name()), read_service(section)))
}

// Reads a machine's lines such as `supplies 60 to Heat`.
fn read_supplies(section: Section, machine: HolderId, edit services: Map<Text, Service>) {
  for line in section.body {
    if line.keyword != "supplies" { continue }
    (amount, some(name)) = line.rest.cut_text(" to ")
      else fail line.mistake("expected an amount and a service, as in \"supplies 60 to Heat\"")
    edit service =
      services.get(unicode.name_key(name)) else fail line.mistake("no service is called \"{name}\"")
    if service.is_supplied_by(machine) {
      fail line.mistake("this machine already supplies \"{name}\"")
    }

    service.supplies.push(Supply { machine, amount: line.read_number(amount, 1) })
  }
}

// Reads the lines such as `replaces Bearing` under a substitute.
fn read_substitutions(
  section: Section,
  assemblies: Assemblies,
  edit spellings: Spellings,
) -> List<Substitution> {
  if section.body.is_empty() {
    fail section.heading.mistake("this substitute replaces nothing")
  }

  spare = read_part(section.heading, assemblies, edit spellings)
  section.body.map(line => {
    if line.keyword != "replaces" or line.rest.is_empty() {
      fail line.mistake("expected a line such as \"replaces Bearing\"")
    }

    Substitution { spare, replaces: read_part(line, assemblies, edit spellings) }
  })
}

// Cards list parts and not assemblies, so a substitution of an assembly would never be offered.
fn read_part(line: Line, assemblies: Assemblies, edit spellings: Spellings) -> Text {
  part = spellings.adopt(line.rest, line.number)
  if assemblies.has(part) {
    fail line.mistake("\"{part}\" is an assembly, and only parts can be substituted")
  }

  part
}

pub fn parse(text: Str) -> Station {
  sections = outline.parse(text).map(block => Section.of(block))
  title = only_line(sections.map(section => section.heading), "station")

  var reader = ListReader {}
  assembly_sections = sections.filter(each => each.kind is :assembly)
  assemblies = reader.read_assemblies(assembly_sections)

  holder_sections = sections.filter(each => each.kind is :machine | :shelf)
  refuse_repeated_names(holder_sections)
  holders = holder_sections.map(section => reader.read_holder(section, assemblies))

  substitutions = sections
    .filter(each => each.kind is :substitute)
    .flat_map(section => read_substitutions(section, assemblies, edit reader.spellings))

  unlisted_assemblies = assembly_sections
    .map(section => section.heading.rest)
    .filter(name => not reader.listed_keys.has(unicode.name_key(name)))

  var station = Station {
    name: title?.rest,
    holders,
    services: [],
    substitutions,
    assemblies,
    unlisted_assemblies,
    spellings: reader.spellings,
  }

  var services = read_services(sections.filter(each => each.kind is :service))
  for at, section in holder_sections {
    read_supplies(section, HolderId.at(station.holders, at), edit services)
  }

  station.services = services.values()
  station
}
