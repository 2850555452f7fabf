import ./helpers { complaint }
import ./parse

// The line that's tried is line 13.
fn shop(line: Str) -> Text {
  """
    table makers 2 rows
      id        key
      founded   date 2020-01-01 to 2020-12-31
    table products 5 rows
      id        key
      maker     ref makers
      made_by   copy maker.id
      since     copy maker.founded
      added_on  date 2024-01-01 to 2024-06-30
    table lines 5 rows
      listed_on copy product.added_on
      quantity  number 1 to 5
      {line}
      product   ref products
      maker     copy product.maker
    """
}

test "a copy's reference may be above or below it" {
  expect parse.schema(shop("")).tables[2].copies == [
    Copied { name: "listed_on", line: 11, via: 1, column: 2 },
    Copied { name: "maker", line: 15, via: 1, column: 1 },
  ]
}

fn mistake(line: Str) -> Text { complaint(shop(line)) }

test mistake {
  "copy copy product.id"            => "accepted"
  "a copy"                          => "f:13: expected REFERENCE.COLUMN, but found the end of the line"
  "a copy product"                  => "f:13: expected REFERENCE.COLUMN, but found `product`"
  "a copy product.maker.id"         => "f:13: expected REFERENCE.COLUMN, but found `product.maker.id`"
  "a copy product.cost"             => "f:13: products has no column called cost"
  "a copy item.id"                  => "f:13: lines has no reference called item"
  "a copy quantity.id"              => "f:13: lines has no reference called quantity"
  "a copy product.id key"           => "f:13: expected the end of the line, but found `key`"
  "a copy product.id unique"        => "f:13: expected the end of the line, but found `unique`"
  "a copy product.id optional"      => "f:13: expected the end of the line, but found `optional`"
  "a copy product.id where id is a" => "f:13: expected the end of the line, but found `where`"
  "Quantity copy product.id"        => "f:13: lines already has a column called Quantity"
  "listed_on copy product.id"       => "f:13: lines already has a column called listed_on"
  "Listed_on boolean"               => "f:13: lines already has a column called Listed_on"
}

fn naming(line: Str) -> Text {
  mistake(line).replace(" is a copy, so it can't be named", "")
}

test naming {
  "unique listed_on"                         => "f:13: listed_on in a unique list"
  "unique quantity, listed_on"               => "f:13: listed_on in a unique list"
  "a date after listed_on by 1 day"          => "f:13: listed_on in an `after`"
  "a date after product.since by 1 day"      => "f:13: since in an `after`"
  "a date after maker.founded by 1 day"      => "f:13: maker in an `after`"
  "a ref products where made_by is product"  => "f:13: made_by in a condition"
  "a ref makers where id is maker"           => "f:13: maker in a condition"
  "a ref makers where id is maker.id"        => "f:13: maker in a condition"
  "a ref makers where id is product.made_by" => "f:13: made_by in a condition"
  "a copy product.since"                     => "f:13: since in another copy"
  "a copy maker.founded"                     => "f:13: maker in another copy"
  "a copy a.a"                               => "f:13: a in another copy"
}

test "a unique list can't name a copy that's below it either" {
  expect mistake("unique quantity, maker")
    == "f:13: lines has no column called maker above this line"
}

test "a table with nothing but a copy is refused at the copy's line" {
  expect complaint("table t 1 row\na copy b.c") == "f:2: t has no reference called b"
}
