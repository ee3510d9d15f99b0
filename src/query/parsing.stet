// Reads a filter, and refuses one that names anything but a stored column.
import error
import filters { Filter }
import ./columns
import ./names { Mention }

// Fails with 400 at the first name that isn't a stored column, or else at a syntax error.
pub fn parse(expression: Str) -> Filter {
  if names.mentions(expression).first_where(mention => not is_stored(mention)) is some(unknown) {
    fail error.with_sentence(
      error.bad_request(
        "the name at byte {unknown.position} isn't a stored peak or run column",
        code: "unknown_column",
      ),
      `{name} at byte {position} isn't a stored peak or run column`,
      [("name", unknown.written), ("position", "{unknown.position}")],
    )
  }

  filters.parse(expression)
}

// The name and the position that `parse` refused, if that's what `failure` is.
pub fn unknown_column(failure: error.Error) -> (Text, Int)? {
  (_, values) = try failure.sentence()
  [("name", name), ("position", position)] = values else return none
  (name, try position.to_int())
}

fn is_stored(mention: Mention) -> Bool {
  path = mention.path else return false
  if mention.is_relation { return path is ["run"] }

  match path {
    [name] => columns.peak_names().has(name)
    ["run", name] => columns.run_names().has(name)
    else => false
  }
}
