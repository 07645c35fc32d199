// A place in the product hierarchy, written as a path such as "seating/chairs". The top is "".
import ./id { is_id }

pub type Group = Text where is_group(it), "must be up to 8 ids with / between them"

fn is_group(text: Str) -> Bool {
  text.is_empty() or (text.count("/") < 8 and text.split('/').all(level => is_id(level)))
}

// The path's levels, from the top down.
pub fn levels(group: Str) -> List<Text> {
  if group.is_empty() { return [] }
  group.split('/').map(level => "{level}")
}

expect levels("").is_empty() and levels("seating/chairs") == ["seating", "chairs"]
expect ["/a", "a/", "a//b", "a b", "1/2/3/4/5/6/7/8/9"].all(text => not is_group(text))
