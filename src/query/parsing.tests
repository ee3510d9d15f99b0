// README.md's columns, written out so that one can't be added or lost unnoticed.
const stored: List<Text> = [
  "retention_index", "retention_time", "area", "height", "tailing", "start", "apex", "end", "split",
  "run_id", "number", "parent", "run.id", "run.name", "run.column", "run.interval",
  "run.sample_count", "run.noise", "run.skim_ratio", "run.uploaded_at", "run.status",
  "run.peak_count", "run.failure", "run.integration", "run.blank",
]

test "the columns are those that README.md lists" {
  named = columns.peak_names() + columns.run_names().map(column => "run.{column}")
  expect named.sorted() == stored.sorted()
}

// Each is the text before a name and after it. Some have words and wide characters in their texts.
const conditions: List<(Text, Text)> = [
  ("", " = 1"),
  ("2.5e3<", ""),
  ("not ", " in (1, -2)"),
  ("( ", ` contains "é and width")`),
  (`'it\'s' != `, ""),
  ("2027-01-07T09:00:00Z > ", ""),
  ("", " not like 'a%'"),
  ("", " != null"),
]

const unknown: List<Text> = [
  "width", "Area", "lab_id", "start_at", "name", "run", "run.area", "run.lab_id", "run.id.x", "é",
]

data Condition { form: u8, name: u8, is_known: Bool, is_or: Bool }

test "a filter is refused just when it has an unknown name, at the first one" (
  drawn: List<Condition>,
) {
  var text = "true", first: (Text, Int)? = none
  for condition in drawn.first_items(20) {
    (before, after) = conditions[Int(condition.form) % conditions.size]
    choices = if condition.is_known { stored } else { unknown }
    name = choices[Int(condition.name) % choices.size]
    text += (if condition.is_or { " or " } else { "\tand\n" }) + before
    if not condition.is_known and first is none { first = (name, text.size) }
    text += name + after
  }

  _ = parse(text) catch failure {
    expect first is not none and unknown_column(failure) == first
    return
  }

  expect first is none
}
