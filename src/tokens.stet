// Splits a description into lines of tokens, which the parser takes one at a time.
import scan
import ./refusal { Refusal }

type Token = word(Text) | quoted(Text) | comma

// What's left of one line. Lines count from 1.
pub type Line { pub readonly number: Int, tokens: Deque<Token> }

const blanks = ascii_set(" \t")
const word_ends = ascii_set(" \t,\"#")

// Leaves out the lines that are blank or only a comment.
pub fn split(text: Str) -> List<Line> {
  var lines = List<Line>()
  for index, content in text.trim_prefix("\u{feff}").lines() {
    line = read_line(index + 1, content)
    if not line.is_at_end() { lines.push(line) }
  }

  lines
}

fn read_line(number: Int, content: Str) -> Line {
  var line = Line { number, tokens: Deque() }, scanner = scan.new(content)
  loop {
    scanner.skip_while(blanks)
    if scanner.is_at_end() or scanner.eat("#") { return line }
    if scanner.eat(",") {
      line.tokens.push_back(:comma)
    } else if scanner.eat("\"") {
      text = read_quoted(edit scanner) else fail line.mistake("a quote isn't closed")
      if text.bytes.any(byte => byte < ' ') {
        fail line.mistake("quoted text can't hold a tab or another control character")
      }

      line.tokens.push_back(:quoted(text))
    } else {
      line.tokens.push_back(:word(scanner.eat_until_one_of(word_ends)))
    }
  }
}

// Reads what follows an opening quote. Two quotes in a row stand for one.
fn read_quoted(edit scanner: scan.Scanner) -> Text? {
  var text = ""
  loop {
    text.add(scanner.eat_until('"'))
    if not scanner.eat("\"") { return none }
    if not scanner.eat("\"") { return text }
    text.push('"')
  }
}

pub fn Line.is_at_end(self) -> Bool { @tokens.is_empty() }

pub fn Line.mistake(self, text: Str) -> Refusal { refusal.mistake(@number, text) }

// Says that the next token isn't what was wanted.
pub fn Line.expected(self, wanted: Str) -> Refusal {
  found = match @tokens.first() {
    some(:word(word)) => "`{word}`"
    some(:quoted(text)) => "\"{text}\""
    some(:comma) => "a comma"
    none => "the end of the line"
  }

  @mistake("expected {wanted}, but found {found}")
}

// Takes the next token if it's a word that `convert` accepts.
pub fn Line.eat_as<T: Owned>(edit self, convert: fn(Str) -> T?) -> T? {
  some(:word(word)) = @tokens.first() else return none
  value = try convert(word)
  _ = @tokens.pop_front()
  value
}

pub fn Line.eat(edit self, keyword: Str) -> Bool {
  @eat_as(word => if word == keyword { some(true) } else { none }) is not none
}

pub fn Line.eat_comma(edit self) -> Bool {
  if @tokens.first() is not some(:comma) { return false }
  _ = @tokens.pop_front()
  true
}

pub fn Line.need(edit self, keyword: Str) {
  if not @eat(keyword) { fail @expected("`{keyword}`") }
}

pub fn Line.need_end(self) {
  if not @is_at_end() { fail @expected("the end of the line") }
}

pub fn Line.need_quoted(edit self) -> Text {
  some(:quoted(text)) = @tokens.first() else fail @expected("text in double quotes")
  taken: Text = text
  _ = @tokens.pop_front()
  taken
}

// A table's name becomes a file's name, and every name goes into SQL, so they're kept plain.
pub fn is_name(text: Str) -> Bool {
  text.get(0) is some(first)
    and not first.is_digit()
    and text.bytes.all(byte => byte.is_letter() or byte.is_digit() or byte == '_')
}

// Splits a word such as "product_id.price" into its two names.
pub fn path_of(word: Str) -> (Text, Text)? {
  (via, some(column)) = word.cut('.') else return none
  if is_name(via) and is_name(column) { (via, column) } else { none }
}

// A name may be quoted, so that a column can be called "table" or "unique".
pub fn Line.need_name(edit self) -> Text {
  if @tokens.first() is some(:word(name) | :quoted(name)) and is_name(name) {
    taken: Text = name
    _ = @tokens.pop_front()
    return taken
  }

  fail @expected("a name made of ASCII letters, digits and _")
}
