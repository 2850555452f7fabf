# Reviews

## 2027-01-07, at 1a55838

I ran about 130,000 random descriptions with copies, conditions, dates and circles. The 38,000 or so
that were accepted loaded in SQLite with foreign keys, `unique` and conditions enforced. Their copies,
dates, `each` and CSV files were right. Removing the copies, reordering the tables and adding an
unrelated one changed no other value. Nothing panicked. I timed 30,000 more with up to 200,000 rows a
table, and wrote some 50 by hand. I also tried extreme numbers and dates, odd text, links, a pipe, a
description inside the output folder, two runs at once and a killed run. I found no bug in copies.

### Bugs

**1. README's own example of a condition is refused on a description with plenty of room.**

    table customers 10 rows
      id       key
    table accounts 15 rows
      id       key
      owner_id ref customers 1 to 3 each
    table transfers 500 rows
      from_id  ref accounts
      to_id    ref accounts where owner_id is from_id.owner_id and id is not from_id

- Right: 500 transfers. However the accounts are dealt, at least three customers have two or more,
  and nothing limits how often an account is used. README.md says that other references go where the
  conditions can be met, and that the search gives up on descriptions that are impossible or tight.
- Seen: exit 1, "no rows were found that meet all of these", for each of the seeds 1 to 20. With 100
  transfers all 20 seeds work, with 200 eight do, and with 300 one does. Any of those answers, with
  its transfers repeated, would do for 500. It also works without `1 to 3 each`.
- With 100 customers, 150 accounts and 2,000 transfers, it's refused for the seeds 1 to 5. With
  10,000, 15,000 and 300,000, it takes 144 seconds to refuse.
- This is refused too: 1,000 customers, 1,500 addresses at `1 to 3 each`, and 20,000 orders with
  `customer ref customers`, `ship ref addresses where customer is customer` and
  `bill ref addresses where customer is customer and id is not ship`.

**2. A timestamp in a unique list, a fixed gap after a date, takes minutes for 20,000 rows.**

    table orders 20000 rows
      id      key
      placed  date 2020-01-01 to 2020-12-31
    table flights 20000 rows
      order   ref orders optional 10% empty
      country country
      at      timestamp after order.placed by 2 days
      unique country, at

- Right: about a second. That's what it takes with `at date`, which leaves the rows that have an
  order just the same days, and leaves `order` empty in as many rows, 9,020.
- Seen: 183 seconds, and then exit 0. With 5,000 rows a table over three months it takes 12 seconds,
  and with 10,000 over six, 49. With 80,000 over four years I stopped it after 560 seconds, where
  `at date` takes 4. `gate number 1 to 30` in place of the country is as slow.

### For the owner to decide

These break no written rule, but each could surprise a user, and comes with no warning.

- **Departments that each hired in one year only.** Take 10 departments, and 1,000 employees with
  `department_id ref departments 1 or more each`, `mentor_id ref employees optional 50% empty` and
  `hired_on date 2015-01-01 to 2024-12-31 after mentor_id.hired_on`. All of department 1 is hired in
  2015 and all of department 10 from December 2023 on, and no two departments' dates interleave.
  examples/shop.tables has this shape.
- **Few different combinations under two exact `each`.** With 1,000 students at `3 each`, 50 courses
  at `60 each` and `unique student, course`, there are only 50 different sets of three courses.
  Without `60 each` there are 976.
- **Numbered names that aren't needed.** 10,000 rows of `name full_name`,
  `born date 1950-01-01 to 2000-12-31` and `unique name, born` give 4,600 names that end in " 2",
  though namesakes could have different birthdays.
- **A second person's name and email can be mixed up.** With `first_name`, `last_name`, `email`,
  `contact_name full_name` and `contact_email email`, the contact has the row's own name, but someone
  else's email.
- **A share of empty cells can give way a long way.** Bug 2 asks for 10% empty and gets 45%. Bug 1,
  at 1,000 customers, 1,500 accounts and 20,000 transfers with `optional 0% empty` on `to_id`, gets
  1,925 empty where none need be. NOTES.md allows both, but the summary doesn't mention them.
- **A copy in a circle is inserted as NULL,** even if its reference is required and its original is
  `0% empty`. README.md says so. A `NOT NULL` on that copy would stop the load.
- **Nothing checks that the rows fit in memory,** as README.md says. One table of 1,000,000,000 keys
  was killed after 25 seconds, with no message.
