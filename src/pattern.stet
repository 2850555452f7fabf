// Codes that follow a pattern, such as "SKU-####". Each code has a number, below `variety`.
import splitmix

// A pattern has a slot for each character, which lists the characters that may stand there.
pub type Pattern { slots: List<List<Char>> }

// A pattern such as a UUID's has more codes than an Int can number.
const max_variety = 1 << 62

const digits = "0123456789"
const letters = "ABCDEFGHIJKLMNOPQRSTUVWXYZ"

// # is a digit, ? is a capital letter, and a backslash makes the next character stand for itself.
// Returns none if the text ends in a lone backslash.
pub fn parse(text: Str) -> Pattern? {
  var slots = List<List<Char>>(), is_escaped = false
  for char in text.chars {
    if is_escaped or char is not '#' | '?' | '\\' { slots.push([char]) }
    if not is_escaped and char == '#' { slots.push(digits.char_list()) }
    if not is_escaped and char == '?' { slots.push(letters.char_list()) }
    is_escaped = not is_escaped and char == '\\'
  }

  if is_escaped { none } else { Pattern { slots } }
}

// No telephone has the area code 555.
pub fn phone() -> Pattern { parse("555-###-####") else panic("that's a pattern") }

pub fn uuid() -> Pattern {
  slots = "xxxxxxxx-xxxx-4xxx-yxxx-xxxxxxxxxxxx".char_list().map(char => match char {
    'x' => "0123456789abcdef".char_list()
    'y' => "89ab".char_list()
    else => [char]
  })

  Pattern { slots }
}

// How many slots the number spells out, and how many codes that makes.
fn Pattern.numbered(self) -> (Size, Int) {
  var variety = 1
  for index, slot in @slots {
    if variety > max_variety / slot.size { return (index, variety) }
    variety *= slot.size
  }

  (@slots.size, variety)
}

pub fn Pattern.variety(self) -> Int { @numbered().1 }

// The first slots spell out the number, so different numbers give different codes. Any others are
// filled from its hash.
pub fn Pattern.text(self, number: Int) -> Text {
  (numbered, _) = @numbered()
  var code = "", rest = u64(number), state = u64(number)
  for index, slot in @slots {
    if index >= numbered { rest = splitmix.next(edit state) }
    code.push_char(slot[Int(rest % u64(slot.size))])
    rest /= u64(slot.size)
  }

  code
}

fn codes(text: Str) -> List<Text> {
  pattern = parse(text) else return []
  List.filled_by(pattern.variety(), number => pattern.text(number))
}

test "each code has one number" {
  all = codes("é?-##")
  expect all.size == 2600 and Set.of(all).size == 2600
  expect all.min() == "éA-00" and all.max() == "éZ-99"
}

test codes {
  `\#\?\\` => [`#?\`]
  ""       => [""]
  `a\`     => []
}

test "the longest patterns still tell numbers apart" (first: u32, second: u32) {
  pattern = each(uuid(), parse("#".repeat(40)) else panic("that's a pattern"))
  top = pattern.variety() - 1
  expect (pattern.text(top - first) == pattern.text(top - second)) == (first == second)
}

expect uuid().text(1).starts_with("10000000-0000-4000-")
