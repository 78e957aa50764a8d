// Reads a jobs file, which says what's out of action. README.md describes the format.
import unicode
import ./counting { Count }
import ./outline { Block, Line }
import ./spelling { Spellings }
import ./station { Holder, HolderId, Station }

pub type Kind = repair | down

// `parts` has the parts that are wanted for a repair, or that have failed in a machine that's down.
// They're spelled as in the station, and none is an assembly. `named_donor` is the machine on a
// repair's `borrow from` line.
pub data Job { kind: Kind, parts: Map<Text, Count> = Map(), named_donor: HolderId? = none }

// The job for each machine that's out of action, in the order of the file.
pub type Jobs = Map<HolderId, Job>

pub data JobsFile { jobs: Jobs, spellings: Spellings }

fn machines_by_key(station: Station) -> Map<Text, HolderId> {
  var machines = Map<Text, HolderId>()
  for id: HolderId, holder in station.holders {
    if holder.kind is :machine { machines[unicode.name_key(holder.name)] = id }
  }

  machines
}

fn find_machine(machines: Map<Text, HolderId>, line: Line, name: Str) -> HolderId {
  machines.get(unicode.name_key(name)) else fail line.mistake("no machine is called \"{name}\"")
}

// Counts one line at a time, so that a mistake is reported where the total first gets too large.
fn Job.read_parts(
  edit self,
  station: Station,
  machine: Holder,
  line: Line,
  edit spellings: Spellings,
) {
  keywords: List<Str> = if @kind is :repair { ["borrow from"] } else { [] }
  (count, written) = line.read_count_and_name(1, keywords)
  spellings.record(written, line.number)
  name = station.spellings.printed(written)
  listed = station.assemblies.count_parts(Map.of_pairs([(name, Count(count))])) catch _ {
    fail line.mistake("there are too many of \"{name}\" to count")
  }

  for part, holding in listed {
    total = i128(@parts.get(part) else 0) + holding.count
    fitted = machine.count(part)
    if total > fitted {
      fail line.mistake("this makes {total} of \"{part}\", but {machine.name} has {fitted}")
    }

    @parts[part] = Count(total)
  }
}

// Reads a line such as `borrow from Washer`. `headings` has the whole file's jobs, by name key.
fn Job.read_donor(edit self, machines: Map<Text, HolderId>, headings: Map<Text, Line>, line: Line) {
  if @kind is :down {
    fail line.mistake("only a repair can have a borrow from line")
  }

  name = line.rest.strip_prefix("from ")
    else fail line.mistake("expected a line such as \"borrow from Washer\"")
  if @named_donor is not none {
    fail line.mistake("this repair already has a borrow from line")
  }

  @named_donor = find_machine(machines, line, name)
  if headings.get(unicode.name_key(name)) is some(heading) {
    fail line.mistake(
      "only a running machine can be named here, and \"{name}\" is listed on line {heading.number}"
    )
  }
}

fn read_kind(heading: Line) -> Kind {
  kind = Kind.from_name(heading.keyword)
    else fail heading.mistake("a line at the margin has to start with repair or down")
  if heading.rest.is_empty() { fail heading.mistake("this line needs a machine's name") }
  kind
}

fn check_repair(station: Station, machine: HolderId, block: Block) {
  if not station.is_vital(machine) {
    name = station.holders[machine].name
    fail block.heading.mistake("only a vital machine can be repaired, and {name} isn't one")
  }

  if block.body.all(line => line.keyword == "borrow") {
    fail block.heading.mistake("this repair lists no parts")
  }
}

// Returns the first `repair` or `down` line for each name key.
fn first_headings(blocks: [Block]) -> Map<Text, Line> {
  var headings = Map<Text, Line>()
  for block in blocks {
    if Kind.from_name(block.heading.keyword) is none { continue }
    _ = headings.get_or_insert(unicode.name_key(block.heading.rest), block.heading)
  }

  headings
}

pub fn parse(text: Str, station: Station) -> JobsFile {
  machines = machines_by_key(station)
  blocks = outline.parse(text)
  headings = first_headings(blocks)
  var jobs = Jobs(), spellings = Spellings()
  for block in blocks {
    heading = block.heading
    kind = read_kind(heading)
    machine = find_machine(machines, heading, heading.rest)
    if jobs.has(machine) {
      first = headings[unicode.name_key(heading.rest)].number
      fail heading.mistake("\"{heading.rest}\" is already listed on line {first}")
    }

    if kind is :repair { check_repair(station, machine, block) }
    var job = Job { kind }
    for line in block.body {
      if line.keyword == "borrow" {
        job.read_donor(machines, headings, line)
      } else {
        job.read_parts(station, station.holders[machine], line, edit spellings)
      }
    }

    jobs[machine] = job
  }

  JobsFile { jobs, spellings }
}
