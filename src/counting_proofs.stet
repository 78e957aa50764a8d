// The lemmas behind the claims of `Assemblies.count_parts`.
part of counting

// An assembly has just the parts of all that it holds, so the limit on levels cuts nothing off.
pub proof fn no_level_is_missed(assemblies: Assemblies, name: Str, part: Str) {
  claim if assemblies.outermost_first.get(name) is some(inside) {
    assemblies.parts_in_one(name, part) == assemblies.parts_in(inside, part)
  }

  if assemblies.outermost_first.position(name) is some(at) {
    one_more_level_adds_nothing(assemblies, assemblies.outermost_first.size, name, part)
  }
}

proof fn one_more_level_adds_nothing(assemblies: Assemblies, levels: Int, name: Str, part: Str) {
  require if assemblies.outermost_first.position(name) is some(at) {
    levels >= assemblies.outermost_first.size - at
  }

  decreases levels
  claim assemblies.parts_within(levels + 1, name, part)
    == assemblies.parts_within(levels, name, part)

  if assemblies.outermost_first.get(name) is some(inside) {
    prove every item in inside.entry_list() {
      assemblies.parts_within(levels, item.key, part)
        == assemblies.parts_within(levels - 1, item.key, part)
    } by {
      one_more_level_adds_nothing(assemblies, levels - 1, item.key, part)
    }
  }
}

proof fn only_parts_are_left(assemblies: Assemblies, found: Map<Text, Holding>, part: Str) {
  require every name, _ in found { not assemblies.outermost_first.has(name) }
  claim assemblies.parts_among(found, part) == (found.get(part)?.count else 0)
}
