import cli
import crc
import io
import system
import ./jobs
import ./outline { Mistake }
import ./page { Page }
import ./paperwork { Paperwork }
import ./plan_page
import ./planning
import ./reading
import ./station { Station }
import ./warnings

// Writes a station's repair cards, donor tags and parts with no fallback, or plans a repair.
data Options {
  station: cli.File,  // the station file, which README.md describes
  out: cli.File?,     // save cards.txt, tags.txt and no-fallback.txt in DIR, and print nothing
  repair: cli.File?,  // print a plan for the repairs in JOBS, instead of the papers
} where out is none or repair is none, "--repair prints its plan, and can't be used with --out"

Options is cli.Cli {
  station as "STATION", out as "--out DIR", repair as "--repair JOBS"
}

table Document | file_name: Str {
  cards        | "cards.txt"
  tags         | "tags.txt"
  no_fallback  | "no-fallback.txt"
}

fn Document.pages(self, papers: Paperwork) -> List<Page> {
  match self {
    :cards => papers.card_pages()
    :tags => papers.tag_pages()
    :no_fallback => [papers.no_fallback_page()]
  }
}

fn print_pages(pages: [Page]) -> u8 {
  io.write_stdout(page.join(pages)) catch e {
    return io.report(3, "spares: the output is incomplete: {e}")
  }

  0
}

// No name can be added to a Path that ends in "/.", so this turns "papers/." into "papers/".
fn folder_path(folder: system.Setting) -> Path {
  if folder.ends_with("/.") { "{folder.join_path("")}" } else { "{folder}" }
}

fn save_papers(papers: Paperwork, folder: Path, station_file: Path) -> u8 {
  {
    if Document.all.any(
      document => io.is_same_file(station_file, "{folder}/{document.file_name}")
    ) {
      return io.report(2, "spares: saving in that folder would overwrite the station file")
    }

    io.make_folders(folder)

    // Runs take turns if the disk has locks, or one's cards could end up beside another's tags.
    _lock: io.Lock? = io.lock("{folder}/") catch io.Error { reason: :unsupported, .. } { none }

    // Even an empty document is saved, or an earlier run's tags would be left beside the new cards.
    for document in Document.all {
      io.save("{folder}/{document.file_name}", page.join(document.pages(papers)))
    }
  } catch e {
    return io.report(3, "spares: not every file was saved, so some may be out of date: {e}")
  }

  0
}

fn report_mistake(file: cli.File, mistake: Mistake) -> u8 {
  io.report(1, "{file}:{mistake.line}: {system.unquoted_line(mistake.message)}")
}

fn warn(file: cli.File, messages: [Text]) {
  for message in messages { Log.line("{file}: warning: {system.unquoted_line(message)}") }
}

fn print_plan(station: Station, edition: Str, file: cli.File) -> u8 {
  text = io.read_text(file.path()) catch e { return io.report(2, "spares: {e}") }
  listed = jobs.parse(text, station) catch e { return report_mistake(file, e) }
  warn(file, warnings.merged_spellings(listed.spellings.merged(earlier: station.spellings)))
  if not listed.jobs.any((_, job) => job.kind is :repair) {
    return io.report(1, "{file}: no repair is listed")
  }

  plan = planning.make_plan(station, listed.jobs)
  print_pages([plan_page.write(station, edition, listed.jobs, plan)])
}

fn main() -> u8 {
  options = cli.read<Options>("spares", reject_repeats: true) catch e { return cli.report(e) }
  text = io.read_text(options.station.path()) catch e { return io.report(2, "spares: {e}") }
  station = reading.parse(text) catch e { return report_mistake(options.station, e) }
  warn(options.station, warnings.find(station))

  // With no cards, the list of parts with no fallback would wrongly say that all is well.
  if not station.has_vital_machine() {
    return io.report(1, "{options.station}: no machine supplies a vital service")
  }

  edition = crc.crc32(0, text).hex(8)
  if options.repair is some(file) { return print_plan(station, edition, file) }
  papers = Paperwork(station, edition)
  match options.out {
    some(folder) => save_papers(papers, folder_path(folder.setting()), options.station.path())
    none => print_pages(Document.all.flat_map(document => document.pages(papers)))
  }
}
