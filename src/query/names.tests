import filters

fn outline(text: Str) -> Text {
  mentions(text).map(found => "{found.position}:{found.path?.join("/") else "?"}").join(" ")
}

expect outline(`area >= 5000 and tailing > 1.8 and run.column = "C18-B"`)
  == "0:area 17:tailing 35:run/column"

test "texts, numbers and times hold no names" {
  expect outline(`a = "b \" c" or d = 'e'`) == "0:a 16:d"
  expect outline("a in (1e-5, -2) and b > 2026-01-01T09:00:00Z") == "0:a 20:b"
  expect outline("NOT a != Null AND true") == "4:a"
}

test "a keyword is a name where a name belongs" {
  expect outline("like not like like") == "0:like 14:like"
  expect outline("a = not and and") == "0:a 4:not 12:and"
}

test "a name inside an any belongs to the relation, unless it steps out" {
  expect outline("run.any((a) and ^b = c) and d") == "0:run 9:run/a 16:b 21:run/c 28:d"
  expect outline("^a = $b") == "0:? 5:?"
}

test "a name may be quoted or spaced, and its position counts bytes" {
  expect outline("\"é\" = `a.\\`b` . c") == "7:a.`b/c"
  expect mentions("1 = run . x  or b").first()?.written == "run . x"
}

const words: List<Text> = [
  "a",
  "run",
  "any",
  "not",
  "and",
  "OR",
  "in",
  "like",
  "true",
  "null",
  "é",
  "`a b`",
  "`not`",
  "^",
  ".",
  ".any(",
  "(",
  ")",
  ",",
  "=",
  "!=",
  "<=",
  "1",
  "-1.5e+3",
  "2026-01-01",
  `"a"`,
  `'\''`,
]

type Word = Int where 0 <= it < 27

// Adds a word at a time, and keeps it if some ending then makes a valid filter.
test "a valid filter has the names that the parser finds" (picks: List<(Word, Bool)>) {
  var text = ""
  for (word, is_spaced) in picks {
    longer = text + (if is_spaced { " " } else { "" }) + words[word]
    for ending in ["", " a", " = 1", " a)", ")", " (1)", " 1)", " in (1)", " a = 1", " a))"] {
      whole = longer + ending
      parsed = filters.parse(whole) catch _ { continue }
      text = copy longer
      found = mentions(whole).list()
      paths = parsed.paths() else {
        expect found.any(mention => mention.path is none)
        continue
      }

      // The parser also lists each relation that a name goes through.
      scanned = found.map(mention => mention.path else panic("it doesn't step out"))
      expect scanned.all(path => paths.has(path))
      expect paths.all(path => scanned.any(full => full.first_items(path.size) == path))
    }
  }
}

test "any text can be scanned" (text: Text) {
  for found in mentions(text) { expect text[found.position..].starts_with(found.written) }
}
