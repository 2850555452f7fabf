# Reviews

## 2027-01-07, at 1a55838

I ran about 130,000 random descriptions with copies, conditions, dates and circles. The 38,000 or so
that were accepted loaded in SQLite with foreign keys, `unique` and conditions enforced. Their copies,
dates, `each` and CSV files were right. Removing the copies, reordering the tables and adding an
unrelated one changed no other value. Nothing panicked. I timed 30,000 more with up to 200,000 rows a
table, and wrote some 50 by hand. I also tried extreme numbers and dates, odd text, links, a pipe, a
description inside the output folder, two runs at once and a killed run. I found no bug in copies.

### Bugs

**1. README's own example of a condition is refused on a description with plenty of room.**

    table customers 10 rows
      id       key
    table accounts 15 rows
      id       key
      owner_id ref customers 1 to 3 each
    table transfers 500 rows
      from_id  ref accounts
      to_id    ref accounts where owner_id is from_id.owner_id and id is not from_id

- Right: 500 transfers. However the accounts are dealt, at least three customers have two or more,
  and nothing limits how often an account is used. README.md says that other references go where the
  conditions can be met, and that the search gives up on descriptions that are impossible or tight.
- Seen: exit 1, "no rows were found that meet all of these", for each of the seeds 1 to 20. With 100
  transfers all 20 seeds work, with 200 eight do, and with 300 one does. Any of those answers, with
  its transfers repeated, would do for 500. It also works without `1 to 3 each`.
- With 100 customers, 150 accounts and 2,000 transfers, it's refused for the seeds 1 to 5. With
  10,000, 15,000 and 300,000, it takes 144 seconds to refuse.
- This is refused too: 1,000 customers, 1,500 addresses at `1 to 3 each`, and 20,000 orders with
  `customer ref customers`, `ship ref addresses where customer is customer` and
  `bill ref addresses where customer is customer and id is not ship`.

**2. A timestamp in a unique list, a fixed gap after a date, takes minutes for 20,000 rows.**

    table orders 20000 rows
      id      key
      placed  date 2020-01-01 to 2020-12-31
    table flights 20000 rows
      order   ref orders optional 10% empty
      country country
      at      timestamp after order.placed by 2 days
      unique country, at

- Right: about a second. That's what it takes with `at date`, which leaves the rows that have an
  order just the same days, and leaves `order` empty in as many rows, 9,020.
- Seen: 183 seconds, and then exit 0. With 5,000 rows a table over three months it takes 12 seconds,
  and with 10,000 over six, 49. With 80,000 over four years I stopped it after 560 seconds, where
  `at date` takes 4. `gate number 1 to 30` in place of the country is as slow.

### For the owner to decide

These break no written rule, but each could surprise a user, and comes with no warning.

- **Departments that each hired in one year only.** Take 10 departments, and 1,000 employees with
  `department_id ref departments 1 or more each`, `mentor_id ref employees optional 50% empty` and
  `hired_on date 2015-01-01 to 2024-12-31 after mentor_id.hired_on`. All of department 1 is hired in
  2015 and all of department 10 from December 2023 on, and no two departments' dates interleave.
  examples/shop.tables has this shape.
- **Few different combinations under two exact `each`.** With 1,000 students at `3 each`, 50 courses
  at `60 each` and `unique student, course`, there are only 50 different sets of three courses.
  Without `60 each` there are 976.
- **Numbered names that aren't needed.** 10,000 rows of `name full_name`,
  `born date 1950-01-01 to 2000-12-31` and `unique name, born` give 4,600 names that end in " 2",
  though namesakes could have different birthdays.
- **A second person's name and email can be mixed up.** With `first_name`, `last_name`, `email`,
  `contact_name full_name` and `contact_email email`, the contact has the row's own name, but someone
  else's email.
- **A share of empty cells can give way a long way.** Bug 2 asks for 10% empty and gets 45%. Bug 1,
  at 1,000 customers, 1,500 accounts and 20,000 transfers with `optional 0% empty` on `to_id`, gets
  1,925 empty where none need be. NOTES.md allows both, but the summary doesn't mention them.
- **A copy in a circle is inserted as NULL,** even if its reference is required and its original is
  `0% empty`. README.md says so. A `NOT NULL` on that copy would stop the load.
- **Nothing checks that the rows fit in memory,** as README.md says. One table of 1,000,000,000 keys
  was killed after 25 seconds, with no message.

## 2027-01-07, at 362f172

The review above checked the rows of accepted descriptions, so I looked at refusals and at how dates
spread. I made about 185,000 random descriptions, and changed many of the accepted ones in ways that
keep them possible: more rows in all tables or in some, and larger shares of empty cells. I read the
spread of some 60 realistic ones, and ran 41 of them at 50 times their size. I also tried 300 related
tables, with and without a conflict, and odd options. I saw no panic, and none that was changed was
called impossible. Bugs 1 and 2 weren't tried again, since the code is the same.

### Bugs

**3. A plain description is refused or accepted depending on a table's name.**

    table tenants 20 rows
      id      key
    table teams 10 rows
      id      key
      tenant  ref tenants
    table projects 100 rows
      id      key
      tenant  ref tenants
      team    ref teams where tenant is tenant
    table comments 2000 rows
      tenant  ref tenants
      project ref projects where tenant is tenant

- Right: these rows, with the projects and comments in the tenants that have a team. Nothing limits
  how often a row is used, so it isn't tight. README.md promises this very thing: "if few customers
  have an address, the orders spread over those."
- Seen: exit 1, "no rows were found that meet all of these", for each of the seeds 1 to 20. Rename
  `comments` to `tasks`, and all 20 work. The refusal names only teams and projects.
- The same shape with 10,000 `customers`, 5,000 `addresses`, 50,000 `orders` and 500,000 `invoices`
  is refused after 78 seconds. With `payments` for `invoices`, it's written in 1.

**4. A share of empty cells causes a refusal.** NOTES.md says that a share gives way to `each`,
`unique` and `after`, and "never causes a refusal". Here are two inputs, which may have two causes.

    table authors 10 rows
      id     key
    table events 50 rows
      id     key
      held   date 2020-01-01 to 2024-12-31 optional 90% empty
    table reports 300 rows
      author ref authors
      event  ref events
      day    date after event.held by 1 to 5 days
      unique author, day

- Right: 300 reports, with six events dated where the share would leave five. There's room for 2,500.
- Seen: exit 1, "no rows were found", for each of the seeds 1 to 20. The refusal doesn't name the
  share. With `86% empty` or `0% empty`, all 20 work.

The second has a condition, and no dates:

    table customers 5000 rows
      id       key
    table cards 1000 rows
      id       key
      owner    ref customers unique optional 50% empty
    table purchases 20000 rows
      customer ref customers
      card     ref cards 1 or more each where owner is customer

- Right: every card gets an owner, as happens with `30% empty` or `0% empty`, within about a second.
- Seen: exit 1, "no rows were found", after 10 seconds, for each of the seeds 1 to 8.

**5. A few rows drag a third of a table's dates to the end of the range.**

    table employees 10000 rows
      id    key
      boss  ref employees optional 0% empty
      hired date 2020-01-01 to 2024-12-31 after boss.hired

- Right: hires spread over the five years, by rule 7 of NOTES.md. With `timestamp` for `date`, about
  170 are in December 2024, and only the first row has no boss.
- Seen: exit 0, with 3,135 hired in December 2024, 827 of them on the 31st, and 715 with no boss.
  Rows 2, 3 and 8 are hired in 2021 and 2022, and about 3,500 rows below them are late as well. The
  seeds 2 to 5 give 2,599 to 3,216 in that month, and 100,000 rows are as bad. So the fresh starts
  that NOTES.md describes don't help here.
- It happens in a small table too, if the rows form a chain. With 1,000 rows and `unique` on `boss`,
  about a quarter are hired in the last week, and a tenth have no boss. Make `hired` unique as well,
  and the dates spread evenly, with a boss for all but the first.

**6. Two timestamps in one unique list take minutes for 60,000 rows.** Unlike bug 2, this has no fixed
gap.

    table users 6000 rows
      id      key
      joined  timestamp 2020-01-01 to 2024-12-31
    table tickets 60000 rows
      id      key
      user    ref users
      parent  ref tickets optional 90% empty
      opened  timestamp 2024-12-01 to 2024-12-31 after user.joined
      due     timestamp after parent.opened by 1 to 30 days
      unique user, due, opened
    table notes 60000 rows
      ticket  ref tickets
      day     date 2024-12-01 to 2024-12-31 after ticket.opened

- Right: under a second. That's what the stricter `unique user, opened` or `unique user, due` takes.
- Seen: 164 seconds, and then exit 0. With a sixth of the rows it takes 4.

### For the owner to decide

- **Each `after` crowds dates toward the end of a shared range.** Give users, posts and comments the
  same five years, with a post after its author joined, and a comment after its post, its author and
  its parent. Half of the comments are then in the last six weeks. With six dates in a row, each
  after the one before, a fifth of the last column is on the final day. README.md doesn't warn of it.
- **An optional date that follows its parent's is empty far more than asked.** Take 1,000 rows with
  `boss ref employees optional 0% empty` and `left date … after boss.left optional 10% empty`. About
  half have no `left`, since an empty one empties all those below it. NOTES.md allows that.
