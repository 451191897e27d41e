// Why a record wasn't decoded.
pub type Refusal =
  // The record's length prefix is over the limit that its fields add up to.
  | record_too_long(length: u64, limit: u32)
  // The length prefix of a text or a list of bytes is over that field's limit.
  | field_too_long(field: Text, length: u64, limit: u32)
  // The count of any other list is over that field's limit.
  | too_many_items(field: Text, count: u64, limit: u32)
  // A tag isn't the position of any of that field's cases.
  | unknown_case(field: Text, tag: u8)
  // The fields run past the record's length, or end before it.
  | wrong_length
  // A text isn't UTF-8, or a Bool is neither 0 nor 1.
  | invalid_field(field: Text)
  // The fields don't meet a `where` or a claim of the caller's types.
  | broken_rule(rule: Text)

pub Refusal is Shown {
  fn text(self) -> Text {
    match self {
      :record_too_long(length, limit) => "a record has {length} bytes, and its limit is {limit}"
      :field_too_long(field, length, limit) => {
        "{subject(field)} has {length} bytes, and its limit is {limit}"
      }
      :too_many_items(field, count, limit) =>
        "{subject(field)} has {count} items, and its limit is {limit}"
      :unknown_case(field, tag) => "{subject(field)} has no case with the tag {tag}"
      :wrong_length => "a record's fields don't add up to its length"
      :invalid_field(field) => "{subject(field)} isn't a valid value of its type"
      :broken_rule(rule) => "a record breaks a rule of {rule}"
    }
  }
}

// A path is empty if it's the whole record, and that has no name.
fn subject(path: Str) -> Str {
  if path.is_empty() { "a record" } else { path }
}
