// How records are framed in the stream.
//
// A record is its length and then its fields, in order. A field is either a number of a fixed
// width, or a length and then that many bytes. Every number is big-endian, and a length doesn't
// count its own prefix.

// The bytes in a length prefix.
pub const prefix_size = 4

pub type Width = Size where 1 <= it <= 8

// `bytes` holds the most that the field may have.
pub type Shape = number(Width) | bytes(u32)

// The name is only for refusals.
pub data Field { name: Text, shape: Shape }

// `limit` is the most that a record's length prefix may say.
pub data Layout { fields: List<Field>, limit: u32 }

// A field's contents, before they're given the caller's type.
pub type Value = number(u64) | bytes(List<u8>)

// Limits a record to the length that it has when every field is at its own limit. Returns none if
// a prefix couldn't hold that.
pub fn Layout.of(take fields: List<Field>) -> Layout? {
  claim match result {
    some(layout) =>
      identical(layout.fields, old fields) and layout.limit == longest_record(old fields)
    none => longest_record(old fields) > u32.max_value()
  }

  var limit: u32 = 0
  for field in fields {
    longest = match field.shape {
      :number(width) => Int(width)
      :bytes(most) => prefix_size + Int(most)
    }

    limit = try u32.of(Int(limit) + longest)
  }

  Layout { fields, limit }
}

pub fn Layout.field_name(self, index: Int) -> Text {
  @fields.get(index)?.name else panic("only a field of the layout is refused")
}

pub spec fn longest_record(fields: [Field]) -> Int {
  fields.sum(field => longest_field(field.shape))
}

pub spec fn longest_field(shape: Shape) -> Int {
  claim result > 0

  match shape {
    :number(width) => width
    :bytes(limit) => 4 + Int(limit)
  }
}
