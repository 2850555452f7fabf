# Notes

## Rules that must always hold
1. The SQL loads: every reference points to a row that's already loaded when its statement runs.
2. A unique column, or a unique list of columns, never repeats.
3. I get the counts that I asked for, both for each table and for each row that's referred to.
4. Counts are refused only if they're impossible, and the refusal names the demands that conflict. A
   description that's possible is never called impossible.
5. A date that I said comes after another always does, so it never follows an empty one.
6. The same description and seed give the same files, and adding an unrelated table leaves the rows
   of all other tables unchanged.
7. A handful of rows never drags the dates of all the others with it. This doesn't cover a tree
   whose dates have a short gap, since I asked for that gap.
8. A filled reference meets its conditions, in the CSV files and after every SQL statement.
9. A copy equals the cell that it copies, in the CSV files and in the loaded database. It's empty
   just when its reference or that cell is. A copy of a reference keeps rule 1 too.
10. Adding a copy changes no other column's values.
11. If more rows would only use the same targets again, with no limit on that, asking for them never
    gets my description refused.
12. A share of empty cells never causes a refusal.

## Other rules
These are the ones that neither SPEC.md nor README.md gives.

What's refused
- These aren't supported, though some could be met: a column in two unique lists, an optional column
  in a unique list, `by` after several columns, dates that follow each other in a circle of
  references, and a required date after an optional one of its own row.
- A circle of required references is refused, even if its tables are empty. So is an `after` that no
  row could meet, even if its column could be empty or its table could have no rows, unless the date
  follows the same column of its own table.
- Too many rows for a unique list are a conflict of counts. It names the `after` and the dates if
  their ranges and gaps leave too few values. It names the `where` if the list is of two different
  rows, or of a row and what it belongs to.

When the search gives up
- It gives up after 48 attempts, and names the dates or conditions that found no room, with their
  counts. Near that edge, anything that changes the draws can decide, such as the seed, a name, a
  count or a share. Giving up can take a minute for tens of thousands of rows. These cases are known
  to lead there:
  - Conditions are impossible in some way that isn't a conflict of counts, or are tight, as when
    every address has to be used along with two others of its customer's.
  - A unique date runs out only because rows have different numbers of days, as with
    `unique start, end`, or because it's optional and has too few values for the dates that follow
    it.
  - A unique list would need numbered words only because dates rule out some of its targets.

When a share of empty cells gives way
- A share is kept where enough rows qualify, and otherwise gives way to `each`, `unique`, `after`
  and conditions.
  - A share of dates gives way only as far as needed, and last. First an optional reference is left
    empty, the table gets fewer rows where its range allows, and after that its target gets more.
  - A share of references gives way before the shares of those that its conditions read. Other
    references may move so that more rows qualify, but not just to give more rows a parent in their
    own table.
  - A share can go further than needed for a unique date, by a few rows, and behind a reference that
    only optional dates go through, since that doesn't move. In the search's last 24 attempts, any
    that a condition or a required date depends on may give way altogether, up or down.

Counts
- The seed, which is 1 by default, picks a count from the part of its range that fits. If dates
  have too little room, a table may get its least or greatest count instead.
- A table may leave out its count if a required reference has a maximum. It then gets the middle of
  the counts that fit.
- No table has more than 1,000,000,000 rows.

References
- Tables are related if a chain of references joins them, in either direction. A new table that
  refers to old ones can change their rows, by narrowing their counts or dates.
- A reference to its own table points to an earlier row. So it has to be optional, it's empty in the
  first row, and a minimum on it is a conflict of counts. With a condition, the first task of each
  project has no parent in that project.
- Rows that only use their targets again may repeat the references and ordered dates of the row
  before. That's only after the search has failed with all of them different.
- A reference that waits in a circle is filled in before the first table whose inserts need it,
  though the summary says "after the inserts". One whose `is` reads it in the same table waits too.

Copies
- A copy through a reference that waits in a circle is set by the same `UPDATE` as that reference.
  The summary never names a copy.
- A copy of a reference that waits is inserted after that's filled in, so its table may load later
  than it would without the copy. Such a table needs no key. Where there are conditions too, that
  can change which reference of a circle waits.
- But if the copy's table is in a circle with the one that it copies from, or is that table, the
  copy may stay empty until `UPDATE`s of its own, which come last. Only then can a copy differ from
  its cell between two statements, and only by being empty.

Dates
- `after` is strict, and a date counts as its midnight. A date after a timestamp is on a later day,
  and its gap counts calendar days. There are no time zones.
- A later date narrows only the rows that it really follows. References go to rows that have room,
  and an optional date or reference is left empty where there's none. But every row may leave room,
  where that takes less than a tenth of each range in its group of related tables. The tenth is of
  what's left after the demands that bind every row.
- A date that's unique, alone or in a list, takes a free time after those that it follows. If
  there's none, they move to make room, or else its reference does. If it's optional, it stays
  empty.
- If the earlier date is empty, so is an optional later one. If the reference to it is empty, the
  later one is free. With no range, it still stays where its gap leads from the earlier column's
  range, or as near as the dates that follow allow.
- If a date follows the same column of its own table, each row in turn takes the earliest date left
  that fits, of dates drawn from the whole range. A row gets no parent if there's no room after the
  parent's date, so a chain that reaches the end starts again. Nor does it keep a parent that has no
  date, if a required date may follow its own.
- In a tree or a chain of 1,000 rows or more with no short gap, at most 35% of those dates are in
  any fifth of five years, and at most 2% of the rows lose their parent. With a few later dates that
  narrow them, that's 45% and 5%.
- A row that something else makes late pushes all the rows below it. If that moves a fifth of a
  table of 50 rows or more by a quarter of the range, the rows are invented again, up to 32 times.
  If that doesn't help, the few rows that would pass it on to a tenth of the table lose their
  parents.
- Tens of thousands of unique dates or timestamps that follow others take seconds at most.

Text and files
- The inserts are one transaction of standard SQL with names in double quotes, which MySQL only
  reads in its ANSI_QUOTES and NO_BACKSLASH_ESCAPES modes. The tables are taken to exist already,
  and no sequence is moved past the inserted keys.
- A circle's CSV files hold the final values, so only its SQL loads with references enforced.
- Invented words never run out. Once they're used up, a unique column goes on with "Japan 2".
- A first or last name that's unique, alone or in a list, needn't match its row's email.
- Emails use the example domains, and phone numbers the area code 555.
- Names are ASCII letters, digits and _, and two can't differ only in case. Put quotes around a
  column that's called "table" or "unique", and around "not" on the right of a condition.
- In CSV, an empty cell has no quotes, and empty text is `""`. So in a table of one column, an empty
  cell is a blank line, which some readers skip.
- A run replaces its own files in the folder, but never the description, and leaves other files
  alone. One that's cut short leaves some files missing.
