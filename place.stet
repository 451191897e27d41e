// Says where a value stands in a record, while the record's layout is being worked out.

// `outer` is the path of the nearest item or variant that the value is in, and `label` is the rest.
// A layout only keeps labels. The whole path is for the message that stops a build.
pub type Place { outer: Text = "", pub readonly label: Text = "" }

pub fn Place.whole_record() -> Place { Place {} }

// A path starts with the first name that it comes to. After that, a type's name adds nothing.
pub fn Place.or_named(self, type_name: Str) -> Place {
  if @is_empty() { Place { label: type_name } } else { self }
}

// The place of a field, a case or a case's value.
pub fn Place.dot(self, name: Str) -> Place { Place { outer: @outer, label: "{@label}.{name}" } }

pub fn Place.inside_item(self) -> Place { Place { outer: "{@outer}{@label}[]" } }

pub fn Place.inside_variant(self) -> Place { Place { outer: "{@outer}{@label}" } }

fn Place.is_empty(self) -> Bool { @outer.is_empty() and @label.is_empty() }

// It's shown as the start of a sentence.
pub Place is Shown {
  fn text(self) -> Text {
    if @is_empty() { "A record" } else { "{@outer}{@label}" }
  }
}
