import cli
import crc
import io
import system
import ./outline { Mistake }
import ./page { Page }
import ./paperwork { Paperwork }
import ./reading
import ./warnings

// Writes a station's repair cards, donor tags and list of parts with no fallback.
data Options {
  station: cli.File,  // the station file, which README.md describes
  out: cli.File?,     // save cards.txt, tags.txt and no-fallback.txt in DIR, and print nothing
}

Options is cli.Cli { station as "STATION", out as "--out DIR" }

table Document | file_name: Str {
  cards        | "cards.txt"
  tags         | "tags.txt"
  no_fallback  | "no-fallback.txt"
}

fn Document.pages(self, papers: Paperwork) -> List<Page> {
  match self {
    :cards => papers.card_pages()
    :tags => papers.tag_pages()
    :no_fallback => [papers.no_fallback_page()]
  }
}

fn print_papers(papers: Paperwork) -> u8 {
  pages = Document.all.flat_map(document => document.pages(papers))
  io.write_stdout(page.join(pages)) catch e {
    return io.report(3, "spares: the output is incomplete: {e}")
  }

  0
}

fn save_papers(papers: Paperwork, folder: Path, station_file: Path) -> u8 {
  {
    if Document.all.any(
      document => io.is_same_file(station_file, "{folder}/{document.file_name}")
    ) {
      return io.report(2, "spares: saving in that folder would overwrite the station file")
    }

    io.make_folders(folder)

    // Runs take turns if the disk has locks, or one's cards could end up beside another's tags.
    _lock: io.Lock? = io.lock("{folder}/") catch io.Error { reason: :unsupported, .. } { none }

    // Even an empty document is saved, or an earlier run's tags would be left beside the new cards.
    for document in Document.all {
      io.save("{folder}/{document.file_name}", page.join(document.pages(papers)))
    }
  } catch e {
    return io.report(3, "spares: not every file was saved, so some may be out of date: {e}")
  }

  0
}

fn main() -> u8 {
  options = cli.read<Options>("spares") catch e { return cli.report(e) }
  text = io.read_text(options.station.path()) catch e { return io.report(2, "spares: {e}") }
  station = reading.parse(text) catch Mistake { line, message } {
    return io.report(1, "{options.station}:{line}: {system.unquoted_line(message)}")
  }

  for warning in warnings.find(station) {
    Log.line("{options.station}: warning: {system.unquoted_line(warning)}")
  }

  // With no cards, the list of parts with no fallback would wrongly say that all is well.
  papers = Paperwork(station, crc.crc32(0, text).hex(8))
  if not papers.has_cards() {
    return io.report(1, "{options.station}: no machine supplies a vital service")
  }

  match options.out {
    some(folder) => save_papers(papers, folder.path(), options.station.path())
    none => print_papers(papers)
  }
}
