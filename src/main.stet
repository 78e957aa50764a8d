import cli
import crc
import io
import system
import ./outline { Mistake }
import ./page
import ./paperwork { Paperwork }
import ./reading

// Writes a station's repair cards, donor tags and list of parts with no fallback.
data Options {
  station: cli.File,  // the station file, which README.md describes
}

Options is cli.Cli { station as "STATION" }

fn main() -> u8 {
  options = cli.read<Options>("spares") catch e { return cli.report(e) }
  text = io.read_text(options.station.path()) catch e { return io.report(2, "spares: {e}") }
  station = reading.parse(text) catch Mistake { line, message } {
    return io.report(1, "{options.station}:{line}: {system.unquoted_line(message)}")
  }

  papers = Paperwork(station, crc.crc32(0, text).hex(8))
  io.write_stdout(
    page.join(papers.card_pages() + papers.tag_pages() + [papers.no_fallback_page()])
  ) catch e {
    return io.report(3, "spares: the output is incomplete: {e}")
  }

  0
}
