# Notes

## Open questions
- The spec names no SQL dialect. The inserts are one transaction of standard SQL with names in
  double quotes, which MySQL only reads in its ANSI_QUOTES and NO_BACKSLASH_ESCAPES modes. The
  tables are taken to exist already, and no sequence is moved past the inserted keys.
- It doesn't say what "unrelated" means. Here, tables are related if a chain of references joins
  them, in either direction. A new table that refers to old ones can change their rows, by narrowing
  their counts or dates.
- Should the CSV files of a circle load with references enforced? They hold the final values, so
  today only the SQL does.
- These are refused as unsupported, though some could be met: a column in two unique lists, an
  optional column in a unique list, a unique date that's `after` another, `by` after several
  columns, and two or more dates that follow each other in a circle of references. The likeliest to
  be wanted is `unique employee, day` where `day` comes after `employee.hired`.
- Should a required date be able to follow an optional one through a reference, as when only paid
  orders have shipments? Today it's refused. It could refer only to the rows that have the date.
- Should a reference to its own table be able to have a minimum, as when everyone is someone's
  buddy? Today those counts are said to conflict. It could be filled in afterward, as in a circle.
- Should a few rows narrow a whole table's dates? Five gifts sent in December 2024, 1 to 5 days
  after joining, make all 200 customers of 2020 to 2024 join in five weeks. Narrowing only those who
  get a gift would look more real, but takes the slower search, and changes the rows of existing
  seeds.
- May a possible description ever be refused? Finding rows for every one is a packing problem once
  dates, `each` and `unique` meet across tables. Today the search makes 24 attempts and then gives
  up, without calling the description impossible. Near that edge, the seed can decide. It also gives
  up where a unique list would need numbered words only because dates rule out some of its targets.

## Rules that must always hold
1. The SQL loads: every reference points to a row that's already loaded when its statement runs.
2. A unique column, or a unique list of columns, never repeats.
3. I get the counts that I asked for, both for each table and for each row that's referred to.
4. Counts are refused only if they're impossible, and the refusal names the demands that conflict.
5. A date that I said comes after another always does.
6. The same description and seed give the same files, and adding an unrelated table leaves the rows
   of all other tables unchanged.

## Other rules
Counts
- The seed, which is 1 by default, picks a count from the part of its range that fits. If dates
  have too little room, a table may get its least or greatest count instead.
- A table may leave out its count if a required reference has a maximum. It then gets the middle of
  the counts that fit.
- No table has more than 1,000,000,000 rows.
- If later dates leave a unique date too few values, the refusal names those dates too.
- A share of empty rows gives way to `each`, `unique` and `after`. It never causes a refusal.

References
- A reference to its own table points to an earlier row. So it has to be optional, it's empty in the
  first row, and it can't have a minimum.
- A circle of required references is refused, even if its tables are empty.
- References are picked independently, so a department's head may work in another department.
- Rows stay together by their first reference with a minimum, as an order's lines do.

Dates
- `after` is strict, and a date counts as its midnight. A date after a timestamp is on a later day,
  and its gap counts calendar days. There are no time zones.
- If it can, every date in a group of related tables leaves room for those that may follow it, even
  if no row refers to its row. So a range can be narrowed at either end, and so can the count of a
  table with a unique date.
- Otherwise only the dates that are followed leave room. References then go to rows that have room,
  and an optional date or reference is left empty where there's none.
- An `after` that no row could meet is refused, even if its column could be left empty or its table
  could have no rows. The exception is a date that follows the same column of its own table.
- If the earlier date is empty, so is the later one, which therefore has to be optional. If the
  reference to the earlier date is empty, the later one is free. If it has no range, it still stays
  where its gap leads from the earlier column's range, or as near as the dates that follow allow.
- If a date follows the same column of its own table, and there's no room after the parent's, the
  row gets no parent.

Text and files
- Invented words never run out. Once they're used up, a unique column goes on with "Japan 2".
- A first or last name that's unique, alone or in a list, needn't match its row's email.
- Emails use the example domains, and phone numbers the area code 555.
- Names are ASCII letters, digits and _, and two can't differ only in case. Put quotes around a
  column that's called "table" or "unique".
- In CSV, an empty cell has no quotes, and empty text is `""`. So in a table of one column, an empty
  cell is a blank line, which some readers skip.
- A run replaces its own files in the folder, but never the description, and leaves other files
  alone. One that's cut short leaves some files missing, and never a new one beside an old one.
