# Notes

## Open questions
- The spec names no SQL dialect. The inserts are standard SQL with names in double quotes, and the
  tables are taken to exist already.
- It doesn't say what "unrelated" means. Here, tables are related if a chain of references joins
  them, in either direction.

## Rules that must always hold
1. The SQL loads: every reference points to a row that's already loaded when its statement runs.
2. A unique column, or a unique list of columns, never repeats.
3. I get the counts that I asked for, both for each table and for each row that's referred to.
4. Counts are refused only if they're impossible, and the refusal names the demands that conflict.
5. A date that I said comes after another always does.
6. The same description and seed give the same files, and adding an unrelated table leaves the rows
   of all other tables unchanged.
