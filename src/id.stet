// The id of a product, a market or a deadline. It needs no escaping in a URL.
pub type Id = Text where is_id(it), "must be 1 to 64 letters, digits, - or _"

pub fn is_id(text: Str) -> Bool {
  1 <= text.size <= 64 and text.bytes.all(c => c.is_letter() or c.is_digit() or c is '-' | '_')
}
