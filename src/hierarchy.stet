// Which rows of a scoreboard a product counts toward.
import ./tally { one_if }

// A group, or a product in that group.
pub data Place { group: Text, product: Text? = none }

// A product to score, and the rows that it counts toward.
pub data Entry { product: Text, places: List<Place> }
  where every j in 0..places.size {
    every i in 0..j { places[i] != places[j] }
  }

// Sorts each group just before what's in it. A space comes before anything in an id and a slash
// doesn't, so with slashes "chairs-old" would come between "chairs" and "chairs/bar".
pub fn Place.sort_key(self) -> (Text, Text) { (@group.replace("/", " "), @product else "") }

// The group that it's directly in. The top has none.
pub fn Place.parent(self) -> Place? {
  claim never panics
  claim terminates
  claim if result is some(parent) {
    parent.product is none
      and (parent.group.size < @group.size or (parent.group == @group and @product is not none))
  }

  if @product is not none { return Place { group: @group } }
  if @group.is_empty() { return none }
  (above, last) = @group.cut_last('/')
  Place { group: if last is none { "" } else { above } }
}

// The place itself, and then each group above it.
pub spec fn Place.lineage(self) -> [Place] {
  decreases @group.size + one_if(@product is not none)

  parent = @parent() else return [self]
  [self] + parent.lineage()
}

// Whether each place is directly in the one before it.
pub spec fn descends(places: [Place]) -> Bool {
  every i in 1..places.size { places[i].parent() == places[i - 1] }
}

// Whether they all go down from one top to one depth, unless they come to their product first.
pub spec fn is_tree(entries: [Entry]) -> Bool {
  every entry in entries {
    entry.places.size > 0 and descends(entry.places) and every other in entries {
      other.places.first() == entry.places.first()
        and (other.places.size <= entry.places.size or entry.places.last()?.product is not none)
    }
  }
}

// In a tree, if anything is shown below a group, then each product in that group counts toward
// exactly one of the places in it, and no other product counts toward any.
pub proof fn is_split_among(entries: [Entry], group: Place, below: [Place], entry: Entry) {
  require is_tree(entries), entries.has(entry), entries.any(it => it.places.has(group))
  require below.size > 0, below.all_distinct(place => place)
  require every place: Place {
    below.has(place) == (place.parent() == group and entries.any(it => it.places.has(place)))
  }

  claim below.count(place => entry.places.has(place)) == one_if(entry.places.has(group))

  top = entry.places[0]
  prove every it in entries {
    every at, place in it.places { place.lineage().size == top.lineage().size + at }
  } by {
    goes_down_a_level(it.places)
  }

  level = group.lineage().size - top.lineage().size
  prove level >= 0
  prove below.has(below[0]) and group.product is none
  if entry.places.has(group) {
    child = entry.places[level + 1]
    prove child.parent() == group and below.has(child)
    prove every place in below { entry.places.has(place) == (place == child) }
  }
}

proof fn goes_down_a_level(places: [Place]) {
  require descends(places)
  claim every at, place in places { place.lineage().size == places[0].lineage().size + at }
}

// Returns the places that hold a product, from the group `top` down to `depth` levels below it. The
// product itself is a level below its group. The list is empty if it isn't under `top`.
pub fn places_of(product: Str, group: Str, top: Str, depth: Size) -> List<Place> {
  spec own = Place { group, product }
  claim result.is_empty() == not own.lineage().has(Place { group: top })
  claim every place in result { own.lineage().has(place) }
  claim descends(result) and result.size <= depth + 1
  claim if result.last() is some(last) {
    result[0] == Place { group: top } and (last == own or result.size == depth + 1)
  }

  var places: List<Place> = [Place { group, product }]
  while places[0] != Place { group: top } {
    invariant places.last() == own and descends(places)
    invariant every place in places { own.lineage().has(place) }
    invariant every place in places[0].lineage() { own.lineage().has(place) }
    invariant own.lineage().has(Place { group: top })
      == places[0].lineage().has(Place { group: top })

    parent = places[0].parent() else return []
    places.insert(0, parent)
  }

  places.truncate(depth + 1)
  places
}

test "a product counts toward each group above it, as deep as was asked" {
  chair = Place { group: "seating/chairs", product: "oslo" }
  expect places_of("oslo", chair.group, "", 0) == [Place { group: "" }]
  expect places_of("oslo", chair.group, "", 1) == [Place { group: "" }, Place { group: "seating" }]
  expect places_of("oslo", chair.group, "seating", 9)
    == [Place { group: "seating" }, Place { group: "seating/chairs" }, chair]

  expect places_of("oslo", chair.group, each("tables", "seat", "chairs"), 9).is_empty()
}

test "a product is in its own group, and not in one below it or one that only begins its name" {
  expect places_of("oslo", "seating", "seating", 0) == [Place { group: "seating" }]
  expect places_of("oslo", "seating", "seating/chairs", 0).is_empty()
  expect places_of("oslo", "seating-outdoor", "seating", 0).is_empty()
}
