// Numbers the parts that a repair wants and the spares that fit them, for the search and the pool.
import ./jobs { Job }
import ./pool { Want }
import ./station { Station, in_card_order }
import ./substitutes { acceptable_spares, fits }

// One repair's parts, each with its want. A spare's number is its position in `spares`.
pub data Request { job: read Job, parts: List<Text>, wants: List<Want>, spares: Set<Text> }

pub spec fn Request.is_right(self, station: Station) -> Bool {
  @wants.size == @parts.size
    and @parts.all_distinct(part => part)
    and every part, _ in @job.parts { @parts.has(part) }
    and every at in 0..@parts.size {
      @job.parts.get(@parts[at]) == @wants[at].count and every number in @wants[at].spares {
        0 <= number < @spares.size and fits(station, @spares.key_at(number), @parts[at])
      }
    }
}

pub fn Request.new(station: Station, job: Job) -> Request {
  claim identical(result.job, job) and result.is_right(station)

  parts = in_card_order(job.parts.keys())
  fitting = parts.map(part => acceptable_spares(station, part))
  spares = Set.of(fitting.flat_map(names => names))
  wants = List.filled_by(parts.size, at => Want {
    count: job.parts[parts[at]],
    spares: fitting[at].map(name => spares.position(name) else panic("every spare has a number")),
  })

  Request { job, parts, wants, spares }
}
