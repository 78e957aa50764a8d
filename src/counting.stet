// Counts the parts in a machine or on a shelf, through every level of assemblies.
import graph

// How many of each part or assembly something holds directly, by name.
pub type Contents = Map<Text, Count>

pub type Count = Int where it >= 1

// Where some parts of one kind sit: directly in this assembly, or in none.
pub data Spot { assembly: Text?, count: Count }

// All the parts of one kind in a machine or on a shelf.
pub type Holding { pub readonly count: Count, pub readonly spots: List<Spot> }
  claim @count == @spots.sum(spot => spot.count)

// Each of these assemblies holds the next, and the last holds the first.
pub data Loop { names: List<Text> }

// There are more of this part or assembly than an Int can count.
pub data TooMany { name: Text }

// Each assembly comes before all that it holds.
pub type Assemblies { outermost_first: Map<Text, Contents> }

pub fn Assemblies.new(definitions: Map<Text, Contents>) -> Assemblies {
  var nestings = List<(Text, Text)>()
  for outer, contents in definitions {
    for inner, _ in contents {
      if definitions.has(inner) { nestings.push((outer, inner)) }
    }
  }

  innermost_first = match graph.dependency_order(definitions.keys(), nestings) {
    :sorted(names) => names
    :cycle(names) => fail Loop { names }
  }

  Assemblies {
    outermost_first: Map.of(innermost_first.reversed(), name => (name, definitions[name])),
  }
}

pub fn Assemblies.has(self, name: Str) -> Bool { @outermost_first.has(name) }

fn Holding.add(edit self, name: Str, spot: Spot) {
  @count = @count.checked_add(spot.count) else fail TooMany { name }
  @spots.push(spot)
}

fn add_copies(edit found: Map<Text, Holding>, contents: Contents, copies: Count, assembly: Str?) {
  for name, each_holds in contents {
    count = each_holds.checked_mul(copies) else fail TooMany { name }
    spot = Spot { assembly, count }
    if edit found.get(name) is some(holding) {
      holding.add(name, spot)
    } else {
      found[name] = Holding { count, spots: [spot] }
    }
  }
}

// Returns what's left of `contents` when every assembly in it has been taken apart.
pub fn Assemblies.count_parts(self, contents: Contents) -> Map<Text, Holding> {
  var found = Map<Text, Holding>()
  add_copies(edit found, contents, 1, none)

  // In this order, all the copies of an assembly are found before it's taken apart. So each is
  // opened once, however many routes lead to it.
  for name, inside in @outermost_first {
    if found.swap_remove(name) is some(copies) {
      add_copies(edit found, inside, copies.count, name)
    }
  }

  found
}
