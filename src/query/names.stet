// Finds where each name stands in a filter's text, which the parsed filter doesn't keep. It follows
// the syntax of `filters.parse` only far enough to tell names from keywords and values, and leaves
// syntax errors to that.

pub data Mention {
  position: Int,  // The bytes that come before it.
  written: Text,
  // The way to it from the peak, such as ["run", "column"]. A `$parameter` has none, and nor does a
  // name whose `^` steps out of the peak.
  path: List<Text>?,
  is_relation: Bool,  // It's followed by `.any(`.
}

// A word's place decides whether it's a keyword, as in `like like like`.
type Expecting = condition | operand | operator

pub type Scanner {
  text: Str,
  at: Int = 0,
  expecting: Expecting = :condition,
  brackets: List<Bool> = [],  // For each one that's open, whether it belongs to an `any`.
  scopes: List<List<Text>?> = [some([])],  // The peak's path, and then each open `any`'s.
  found: Mention? = none,
}

// Yields each name, in the order of the text. It reads no further than it's asked to.
pub fn mentions(text: Str) -> Scanner { Scanner { text } }

pub Scanner is Iterator {
  fn next(edit self) -> Mention? {
    while @found is none and @peek() is some(byte) { @read_token(byte) }
    @found.take()
  }
}

fn is_word_byte(byte: u8) -> Bool {
  byte.is_letter() or byte.is_digit() or byte is '_' | 128..=255
}

// Skips spaces, and returns the next byte.
fn Scanner.peek(edit self) -> u8? {
  _ = @read_while(byte => byte.is_space())
  @text.get(@at)
}

fn Scanner.accept(edit self, wanted: u8) -> Bool {
  if @peek() != wanted { return false }
  @at += 1
  true
}

fn Scanner.read_while(edit self, is_wanted: fn(u8) -> Bool) -> Text {
  start = @at
  while @text.get(@at) is some(byte) and is_wanted(byte) { @at += 1 }
  copy @text[start..@at]
}

fn Scanner.read_quoted(edit self, quote: u8) -> Text {
  var inside = List<u8>()
  @at += 1
  while @text.get(@at) is some(byte) {
    @at += 1
    if byte == quote { break }
    if byte == '\\' and @text.get(@at) is some(escaped) {
      inside.push(escaped)
      @at += 1
    } else {
      inside.push(byte)
    }
  }

  inside.into_text() else panic("only ASCII bytes were left out")
}

fn Scanner.read_token(edit self, first: u8) {
  @expecting = match first {
    '"' | '\'' => {
      _ = @read_quoted(first)
      :operator
    }
    '0'..='9' | '-' => {  // A number, a date or a time.
      _ = @read_while(byte => is_word_byte(byte) or byte is '.' | ':' | '+' | '-')
      :operator
    }
    '(' => {
      @at += 1
      @brackets.push(false)
      :condition
    }
    ')' => {
      @at += 1
      if @brackets.pop() == true { _ = @scopes.pop() }
      :operator
    }
    '`' | '^' | '$' => @read_name()
    _ if is_word_byte(first) => @read_word()
    else => {
      @at += 1
      :operand
    }
  }
}

fn Scanner.read_word(edit self) -> Expecting {
  start = @at
  word = @read_while(is_word_byte).lower_ascii()
  if after_keyword(@expecting, word) is some(next) { return next }

  @at = start
  @read_name()
}

// What follows a word, or none if it's a name.
table after_keyword(expecting: Expecting, word: Str) -> Expecting? {
  :operator  | "and" or "or"               => :condition
  :operator  | "not"                       => :operator
  :operator  | _                           => :operand
  :condition | "not"                       => :condition
  _          | "true" or "false" or "null" => :operator
  _          | _                           => none
}

// Reads a name with all of its dots, and the bracket of its `any` if it has one.
fn Scanner.read_name(edit self) -> Expecting {
  position = @at
  is_parameter = @accept('$')
  var level = @scopes.size - 1
  while @accept('^') { level -= 1 }

  var parts: List<Text> = [@read_part()], end = @at, is_relation = false
  while not is_relation and @accept('.') {
    part = @read_part()
    part_end = @at
    is_relation = part == "any" and @accept('(')
    if not is_relation {
      parts.push(part)
      end = part_end
    }
  }

  path = if is_parameter or level < 0 { none } else { @scopes[level].map(scope => scope + parts) }
  if is_relation {
    @brackets.push(true)
    @scopes.push(path)
  }

  @found = Mention { position, written: @text[position..end], path, is_relation }
  if is_relation { :condition } else { :operator }
}

fn Scanner.read_part(edit self) -> Text {
  if @peek() == '`' { @read_quoted('`') } else { @read_while(is_word_byte) }
}
