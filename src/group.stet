// A place in the product hierarchy, written as a path such as "seating/chairs". The top is "".
import ./id { is_id }

pub type Group = Text where is_group(it), "must be up to 8 ids with / between them"

fn is_group(text: Str) -> Bool {
  text.is_empty() or (text.count("/") < 8 and text.split('/').all(level => is_id(level)))
}

expect ["/a", "a/", "a//b", "a b", "1/2/3/4/5/6/7/8/9"].all(text => not is_group(text))
