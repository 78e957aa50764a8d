fn holds(entries: [(Text, Count)]) -> Contents { Map.of_pairs(entries) }

test "counts multiply through nested assemblies, and add up across them" {
  assemblies = Assemblies(Map.of_pairs([
    ("Rotor", holds([("Bearing", 2)])),
    ("Motor", holds([("Rotor", 3), ("Bearing", 1)])),
  ]))
  found = assemblies.count_parts(holds([("Motor", 2), ("Rotor", 1), ("Bearing", 5)]))
  expect found.keys() == ["Bearing"]
  expect found["Bearing"].count == 21
  expect found["Bearing"].spots == [
    Spot { assembly: none, count: 5 },
    Spot { assembly: "Motor", count: 2 },
    Spot { assembly: "Rotor", count: 14 },
  ]
}

test "an assembly can't hold itself, even through another" {
  expect Assemblies(Map.of_pairs([("A", holds([("A", 1)]))])) fails Loop { names: ["A"] }
  expect Assemblies(Map.of_pairs([
    ("A", holds([("B", 1)])),
    ("B", holds([("C", 1)])),
    ("C", holds([("A", 1)])),
  ])) fails Loop { names: ["A", "B", "C"] }
}

test "a count that doesn't fit is refused" {
  assemblies = Assemblies(Map.of_pairs([("Box", holds([("Nut", Int.max_value())]))]))
  expect assemblies.count_parts(holds([("Box", 1)]))["Nut"].count == Int.max_value()
  expect assemblies.count_parts(holds([("Box", 2)])) fails TooMany { name: "Nut" }
  expect assemblies.count_parts(holds([("Box", 1), ("Nut", 1)])) fails TooMany { name: "Nut" }
}

type Item = a | b | c | d | nut | bolt
type Few = Int where 1 <= it <= 4

fn count_by_every_route(definitions: Map<Text, Contents>, name: Str, part: Str) -> Int {
  contents = definitions.get(name) else return if name == part { 1 } else { 0 }
  var total = 0
  for inner, count in contents {
    total += count * count_by_every_route(definitions, inner, part)
  }

  total
}

test "counts agree with following every route" (nestings: List<(Item, Item, Few)>) {
  var definitions = Map<Text, Contents>()
  for (one, other, count) in nestings {
    // An item only holds later ones, so there's no loop.
    (outer, inner) = if Int(one) < Int(other) { (one, other) } else { (other, one) }
    if outer != inner {
      definitions.get_or_insert(outer.name, Map())[inner.name] = count
    }
  }

  assemblies = Assemblies(definitions)
  for top in Item.all {
    found = assemblies.count_parts(holds([(top.name, 1)]))
    for part in Item.all {
      expect (found.get(part.name)?.count else 0)
        == count_by_every_route(definitions, top.name, part.name)
    }
  }
}

// Says whether some route of at most this many steps leads from one name down to the other.
fn leads_to(definitions: Map<Text, Contents>, from: Str, to: Str, steps: Int) -> Bool {
  contents = definitions.get(from) else return false
  steps > 0
    and contents.keys().any(inner => inner == to or leads_to(definitions, inner, to, steps - 1))
}

// The proofs only cover assemblies that are accepted, and say nothing of where the parts sit.
test "just a real loop is refused, and otherwise each part is placed in its own assembly" (
  nestings: List<(Item, Item, Few)>,
) {
  var definitions = Map<Text, Contents>()
  for (outer, inner, count) in nestings {
    // A line that makes a loop is checked and then left out, so that the nesting goes on growing.
    var longer = copy definitions
    longer.get_or_insert(outer.name, Map())[inner.name] = count
    has_loop = leads_to(longer, outer.name, outer.name, longer.size)
    assemblies = Assemblies(longer) catch Loop { names } {
      expect has_loop and not names.is_empty()
      for at, name in names { expect longer[name].has(names[(at + 1) % names.size]) }
      continue
    }

    expect not has_loop
    definitions = longer
    for part, holding in assemblies.count_parts(holds([(outer.name, 1)])) {
      for name, inside in definitions {
        // With its definition left out, an assembly is counted like a part.
        others = definitions.filter((other, _) => other != name)
        copies = count_by_every_route(others, outer.name, name)
        expect holding.spots.sum(spot => if spot.assembly == name { spot.count } else { 0 })
          == copies * (inside.get(part) else 0)
      }
    }
  }
}
