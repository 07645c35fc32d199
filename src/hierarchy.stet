// Which rows of a scoreboard a product counts toward.
import ./group { is_within, levels }

// A group, or a product in that group.
pub data Place { group: Text, product: Text? = none }

// A product to score, and the rows that it counts toward.
pub data Entry { product: Text, places: List<Place> }
  where every j in 0..places.size {
    every i in 0..j { places[i] != places[j] }
  }

// Sorts each group just before what's in it.
pub fn Place.sort_key(self) -> (List<Text>, Text) { (levels(@group), @product else "") }

// Returns the places that hold a product, from the group `top` down to `depth` levels below it. The
// product itself is a level below its group. The list is empty if it isn't under `top`.
pub fn places_of(product: Str, group: Str, top: Str, depth: Size) -> List<Place> {
  if not is_within(group, top) { return [] }

  path = levels(group)
  var places = List<Place>()
  for size in levels(top).size..=path.size { places.push(Place { group: path[..size].join("/") }) }

  places.push(Place { group, product })
  places.truncate(depth + 1)
  places
}

test "a product counts toward each group above it, as deep as was asked" {
  chair = Place { group: "seating/chairs", product: "oslo" }
  expect places_of("oslo", chair.group, "", 0) == [Place { group: "" }]
  expect places_of("oslo", chair.group, "", 1) == [Place { group: "" }, Place { group: "seating" }]
  expect places_of("oslo", chair.group, "seating", 9)
    == [Place { group: "seating" }, Place { group: "seating/chairs" }, chair]

  expect places_of("oslo", chair.group, "tables", 9).is_empty()
}
