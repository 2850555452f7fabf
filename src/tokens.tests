fn tokens_of(text: Str) -> List<Token> { split(text)[0].tokens.map(token => token) }

fn complaint(text: Str) -> Text {
  _ = split(text) catch refused { return refused.message("f") }
  "accepted"
}

test "a line has words, commas and quoted text, up to a comment" {
  expect tokens_of("  size\t\"a # b\",\"12\"\" pan\"# why")
    == [Token.word("size"), :quoted("a # b"), :comma, :quoted("12\" pan")]
}

test "lines keep their numbers, past comments, CR LF and a byte-order mark" {
  expect split("\u{feff}# about\r\na\r\n\r\nb").map(line => line.number) == [2, 4]
}

test complaint {
  "\na \"b"    => "f:2: a quote isn't closed"
  "a \"b\"\""  => "f:1: a quote isn't closed"
  "a \"b\tc\"" => "f:1: quoted text can't hold a tab or another control character"
}

test is_name {
  "order_2" => true
  "_x"      => true
  ""        => false
  "2nd"     => false
  "../x"    => false
  "a\"b"    => false
}

test "a token is taken only if it's the one that's wanted" {
  var line = copy split("from 12, \"table\"")[0]
  expect not line.eat("to") and line.eat("from")
  expect line.expected("a date").message("f") == "f:1: expected a date, but found `12`"
  expect line.eat_as(word => word.to_int()) == 12
  expect line.eat_comma() and not line.eat("table")
  expect line.need_name() == "table" and line.is_at_end()
}
