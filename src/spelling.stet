// Keeps the ways that a file spells each part and assembly. Two spellings are of one name if they
// have the same name key.
import unicode

// `first_lines` has each spelling, with the earliest line that uses it.
type Name { printed: Text? = none, first_lines: Map<Text, Int> = Map() }

pub type Spellings { by_key: Map<Text, Name> }

pub fn Spellings.new() -> Spellings { Spellings { by_key: Map() } }

// A station's sections are read kind by kind, so an earlier line may be recorded later.
fn Name.record(edit self, spelling: Str, line: Int) {
  edit first = @first_lines.get_or_insert(spelling, line)
  first = min(first, line)
}

fn Name.in_file_order(self) -> List<Text> {
  @first_lines.keys().sorted_by(spelling => @first_lines[spelling])
}

// Records a spelling without letting it become the printed one.
pub fn Spellings.record(edit self, spelling: Str, line: Int) {
  @by_key.get_or_insert(unicode.name_key(spelling), Name {}).record(spelling, line)
}

// Records a spelling, and returns the one that's printed, which is the first to have been adopted.
pub fn Spellings.adopt(edit self, spelling: Str, line: Int) -> Text {
  edit name = @by_key.get_or_insert(unicode.name_key(spelling), Name {})
  name.record(spelling, line)
  if name.printed is some(printed) { return printed }
  name.printed = spelling
  spelling
}

// A name that was never adopted is printed as it's spelled here.
pub fn Spellings.printed(self, spelling: Str) -> Text {
  @by_key.get(unicode.name_key(spelling))?.printed else spelling
}

// Lists the spellings of each name that has several, all in the order of the file. With an
// `earlier` file, its spellings come first, and a name is listed only if this file adds to them.
pub fn Spellings.merged(self, earlier: Spellings = Spellings()) -> List<List<Text>> {
  groups = @by_key.filter_map((key, name) => {
    if name.first_lines.size == 1 and not earlier.by_key.has(key) { return none }
    known = earlier.by_key.get(key)?.in_file_order() else []
    own = name.in_file_order()
    added = own.filter(spelling => not known.has(spelling))
    if added.is_empty() { none } else { (name.first_lines[own[0]], known + added) }
  })

  groups.sorted_by(((first_line, _)) => first_line).map(((_, spellings)) => spellings)
}
