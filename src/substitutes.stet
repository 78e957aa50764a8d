// Says which spares can be fitted in place of a part.
import ./station { Station }

pub spec fn fits(station: Station, spare: Str, part: Str) -> Bool {
  spare == part
    or any stated in station.substitutions { stated.spare == spare and stated.replaces == part }
}

// Returns the part, and then each of its substitutes once.
pub fn acceptable_spares(station: Station, part: Str) -> List<Text> {
  claim every spare: Text { result.has(spare) == fits(station, spare, part) }

  var spares: List<Text> = [part]
  for substitution in station.substitutions {
    if substitution.replaces == part { spares.push_unique(substitution.spare) }
  }

  spares
}
