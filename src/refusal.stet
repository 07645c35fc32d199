import error

// A 400 that says which of the request's fields is at fault.
pub fn bad_field(
  field: Str,
  take message: error.Sentence,
  code: error.Sentence = "",
) -> error.Error {
  error.with_field(error.bad_request(message, code), field)
}
