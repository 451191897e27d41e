// The helpers that tests share, and that need the package's private modules. Nothing in tests/ can
// see those, so the tests that use these stand beside the code.
import ./layout { Field, Layout, Part, Shape, Variants }
import ./wire { Wire, describe_record }

// A layout whose fields have these shapes, and are labeled "field 0", "field 1" and so on.
pub fn layout_with(shapes: [Shape]) -> Layout? {
  fields = List.filled_by(shapes.size, i => Field { label: "field {i}", shape: shapes[i] })
  Layout.of(fields.map(field => Part.field(field)), Variants.new())
}

// The message that a type stops the build with, or "none".
pub fn complaint<R: Wire>() -> Text {
  _ = describe_record<R>() catch e { return e.message }
  "none"
}
