// Reads a jobs file, which says what's out of action. README.md describes the format.
import unicode
import ./counting { Contents, Count }
import ./outline { Block, Line }
import ./reading
import ./station { Holder, HolderId, Station }

pub type Kind = repair | down

// `parts` has the parts that are wanted for a repair, or that have failed in a machine that's down.
// They're spelled as in the station, and none is an assembly.
pub data Job { kind: Kind, parts: Map<Text, Count> }

// The job for each machine that's out of action, in the order of the file.
pub type Jobs = Map<HolderId, Job>

pub data JobsFile {
  jobs: Jobs,
  // For each name that this file spells in a new way, the station's spellings and then the new
  // ones.
  merged_spellings: List<List<Text>>,
}

fn machines_by_key(station: Station) -> Map<Text, HolderId> {
  var machines = Map<Text, HolderId>()
  for id: HolderId, holder in station.holders {
    if holder.kind is :machine { machines[unicode.name_key(holder.name)] = id }
  }

  machines
}

// Counts one line at a time, so that a mistake is reported where the total first gets too large.
// Every name is added to `written`, as it's spelled there.
fn read_parts(
  station: Station,
  machine: Holder,
  lines: [Line],
  edit written: Set<Text>,
) -> Contents {
  var parts = Contents()
  for line in lines {
    (count, spelling) = reading.read_count_and_name(line, 1, [])
    written.add(spelling)
    name = station.spellings.get(unicode.name_key(spelling)) else spelling
    listed = station.assemblies.count_parts(Map.of_pairs([(name, Count(count))])) catch _ {
      fail line.mistake("there are too many of \"{name}\" to count")
    }

    for part, holding in listed {
      total = i128(parts.get(part) else 0) + holding.count
      fitted = machine.count(part)
      if total > fitted {
        fail line.mistake("this makes {total} of \"{part}\", but {machine.name} has {fitted}")
      }

      parts[part] = Count(total)
    }
  }

  parts
}

fn read_kind(heading: Line) -> Kind {
  kind = Kind.from_name(heading.keyword)
    else fail heading.mistake("a line at the margin has to start with repair or down")
  if heading.rest.is_empty() { fail heading.mistake("this line needs a machine's name") }
  kind
}

fn check_repair(station: Station, machine: HolderId, block: Block) {
  if not station.is_vital(machine) {
    name = station.holders[machine].name
    fail block.heading.mistake("only a vital machine can be repaired, and {name} isn't one")
  }

  if block.body.is_empty() { fail block.heading.mistake("this repair lists no parts") }
}

fn merge_spellings(station: Station, written: Set<Text>) -> List<List<Text>> {
  several = Map.of(station.merged_spellings, group => (unicode.name_key(group[0]), group))
  written.keys().group_by(name => unicode.name_key(name)).filter_map((key, spellings) => {
    known = several.get(key) else [station.spellings[key]]
    new = spellings.filter(spelling => not known.has(spelling))
    if new.is_empty() { none } else { known + new }
  })
}

pub fn parse(text: Str, station: Station) -> JobsFile {
  machines = machines_by_key(station)
  var jobs = Jobs(), first_lines = Map<HolderId, Int>(), written = Set<Text>()
  for block in outline.parse(text) {
    heading = block.heading
    kind = read_kind(heading)
    machine = machines.get(unicode.name_key(heading.rest))
      else fail heading.mistake("no machine is called \"{heading.rest}\"")
    if first_lines.get(machine) is some(first) {
      fail heading.mistake("\"{heading.rest}\" is already listed on line {first}")
    }

    if kind is :repair { check_repair(station, machine, block) }
    first_lines[machine] = heading.number
    parts = read_parts(station, station.holders[machine], block.body, edit written)
    jobs[machine] = Job { kind, parts }
  }

  JobsFile { jobs, merged_spellings: merge_spellings(station, written) }
}
