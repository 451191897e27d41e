test "every refusal's sentence starts with its path, or with a record if it has none" (
  refusal: Refusal,
) {
  path = match refusal {
    :field_too_long(field, _, _)
      | :too_many_items(field, _, _)
      | :unknown_case(field, _)
      | :invalid_field(field) => field
    :record_too_long(_, _) | :wrong_length | :broken_rule(_) => ""
  }

  expect "{refusal}".starts_with(if path.is_empty() { "a record" } else { "{path} " })
}
