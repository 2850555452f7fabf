// Writes the rows as one transaction of standard SQL.
import ./database { Database, Value }
import ./load_order { Link }
import ./references { has_link }
import ./schema { Copied, Field }
import ./wishes { cell_of }

spec fn is_inserted(table: Int, row: Int) -> Bool {
  any insert(_, done_table, done_row, _, _) returned _ { done_table == table and done_row == row }
}

spec fn is_updated(link: Link, row: Int) -> Bool {
  any update(_, done_link, done_row, _, _) returned _ { done_link == link and done_row == row }
}

spec fn target_row(database: Database, link: Link, row: Int) -> Int? {
  if link.table < database.tables.size {
    cell_of(database.tables[link.table], link.column, row)
  } else {
    none
  }
}

spec fn row_count(database: Database, table: Int) -> Int {
  if 0 <= table < database.tables.size { database.tables[table].count } else { 0 }
}

spec fn is_filled_in(database: Database, link: Link) -> Bool {
  every row in 0..row_count(database, link.table) {
    target_row(database, link, row) is none or is_updated(link, row)
  }
}

// The first so many tables are loaded.
spec fn has_loaded(database: Database, count: Int) -> Bool {
  every at, table in database.plan.order {
    if at < count {
      every row in 0..row_count(database, table) { is_inserted(table, row) }
    }
  }
}

// Every reference that's due before so many tables are loaded is filled in.
spec fn has_filled_in(database: Database, count: Int) -> Bool {
  every link in database.plan.deferred {
    if database.plan.due(link) < count { is_filled_in(database, link) }
  }
}

// The column isn't waiting for an UPDATE, in any row.
spec fn is_settled(database: Database, table: Int, column: Int) -> Bool {
  every link in database.plan.deferred {
    if link.table == table and link.column == column { is_filled_in(database, link) }
  }
}

spec fn has_its_original(database: Database, table: Size, copied: Copied) -> Bool {
  table < database.schema.tables.size
    and wishes.target_of(database.schema.tables[table], copied.via) is some(target)
    and is_settled(database, target, copied.column)
}

pub fn write<E>(database: Database, add: fn([u8]) fails E) {
  proved require database.is_loadable()

  // A row is inserted after every row that its statement refers to.
  claim before insert(_, table, row, _, _) {
    every link: Link {
      if link.table == table
          and has_link(database.schema, link)
          and not database.plan.deferred.has(link)
          and target_row(database, link, row) is some(target) {
        is_inserted(link.target, target)
      }
    }
  }

  // No row is inserted twice.
  claim before insert(_, table, row, _, _) { not is_inserted(table, row) }

  // A reference is filled in after both its own row and the one that it refers to are inserted.
  claim before update(_, link, row, _, _) {
    is_inserted(link.table, row)
      and target_row(database, link, row) is some(target)
      and is_inserted(link.target, target)
  }

  // No reference is inserted or filled in while one that it needs is still waiting.
  claim before insert(_, table, _, _, _) {
    every need in references.needs(database.schema) {
      if need.link.table == table
          and not database.plan.deferred.has(need.link)
          and database.plan.deferred.has(need.first) {
        is_filled_in(database, need.first)
      }
    }
  }

  claim before update(_, link, _, _, _) {
    every need in references.needs(database.schema) {
      if need.link == link and database.plan.deferred.has(need.first) {
        is_filled_in(database, need.first)
      }
    }
  }

  // An insert has every column and copy, and leaves a column empty just if it's deferred.
  claim before insert(_, table, _, inserts, _) { are_inserts_for(database, table, inserts) }

  // No statement gives a copy its value while its original is still waiting.
  claim before insert(_, table, _, inserts, _) {
    every copied in database.schema.tables[table].copies {
      inserts.waiting.has(:copied(copied)) or has_its_original(database, table, copied)
    }
  }

  claim before update(_, link, _, copies, _) {
    every copied in copies {
      copied.via == link.column and has_its_original(database, link.table, copied)
    }
  }

  claim before fill_in_late_copies(_, _) {
    every link in database.plan.deferred { is_filled_in(database, link) }
  }

  // A copy that's inserted empty is set along with its reference, or else at the end.
  claim before update(_, link, _, copies, _) {
    every copied in database.schema.tables[link.table].copies {
      if copied.via == link.column { copies.has(copied) or is_late(database, link.table, copied) }
    }
  }

  claim if succeeds { fill_in_late_copies returned _ }

  // No row is left out, and no reference is left empty that should be filled in.
  claim if succeeds {
    every table in 0..database.tables.size {
      every row in 0..row_count(database, table) { is_inserted(table, row) }
    }
  }

  claim if succeeds {
    every link in database.plan.deferred {
      every row in 0..row_count(database, link.table) {
        target_row(database, link, row) is none or is_updated(link, row)
      }
    }
  }

  // The order has every table and is no longer than that, so it has none twice.
  proof pigeonhole(
    range_list(0, database.tables.size),
    table => table,
    database.plan.order.map(table => Int(table)),
  )
  prove database.plan.order.all_distinct(table => table)
  add("BEGIN;\n")
  for done in 0..database.plan.order.size + 1 {
    invariant has_loaded(database, done) and has_filled_in(database, done)
    invariant every insert(_, loaded, _, _, _) returned _ {
      database.plan.order.first_items(done).has(loaded)
    }

    for passed, link in database.plan.deferred {
      invariant has_filled_in(database, done)
      invariant every other in database.plan.deferred[..passed] {
        if database.plan.due(other) == done { is_filled_in(database, other) }
      }

      if database.plan.due(link) != done { continue }
      proof tables_are_loaded_in_time(database, link)
      copies = copies_with(database, link)
      for row, cell in database.tables[link.table].columns[link.column] {
        invariant has_filled_in(database, done)
        invariant every other in database.plan.deferred[..passed] {
          if database.plan.due(other) == done { is_filled_in(database, other) }
        }

        invariant every earlier in 0..row {
          target_row(database, link, earlier) is none or is_updated(link, earlier)
        }

        target = cell else continue
        proof link_leads_to_a_row(database, link, row)
        update(database, link, row, copies, add)
      }
    }

    prove has_filled_in(database, done + 1)
    table = database.plan.order.get(done) else continue
    inserts = inserts_for(database, table)
    for row in 0..database.tables[table].count {
      invariant has_loaded(database, done)
      invariant every earlier in 0..row { is_inserted(table, earlier) }
      invariant every insert(_, loaded, other, _, _) returned _ {
        database.plan.order[..done].has(loaded) or (loaded == table and other < row)
      }

      insert(database, table, row, inserts, add)
    }
  }

  fill_in_late_copies(database, add)
  add("COMMIT;\n")
}

proof fn tables_are_loaded_in_time(database: Database, link: Link) {
  require database.is_loadable(), database.plan.deferred.has(link)
  claim database.plan.due(link) <= database.plan.order.size
    and database.plan.order[..database.plan.due(link)].has(link.table)
    and database.plan.order[..database.plan.due(link)].has(link.target)

  prove has_link(database.schema, link) and link.target < database.tables.size
}

proof fn link_leads_to_a_row(database: Database, link: Link, row: Int) {
  require wishes.are_well_formed(database.schema, database.tables), has_link(database.schema, link)
  claim if target_row(database, link, row) is some(target) {
    0 <= row < row_count(database, link.table) and 0 <= target < row_count(database, link.target)
  }
}

// What all of a table's inserts share. The `waiting` fields are inserted empty.
data Inserts { start: Text, fields: List<Field>, waiting: List<Field> }

spec fn are_inserts_for(database: Database, index: Size, inserts: Inserts) -> Bool {
  table = database.schema.tables.get(index) else return false
  inserts.fields.size == table.columns.size + table.copies.size
    and (every column in 0..table.columns.size {
      inserts.fields.has(:own(column))
        and inserts.waiting.has(:own(column))
          == any link in database.plan.deferred { link.table == index and link.column == column }
    })
    and every copied in table.copies {
      inserts.fields.has(:copied(copied))
        and inserts.waiting.has(:copied(copied))
          == (is_late(database, index, copied) or any link in database.plan.deferred {
            link.table == index and link.column == copied.via
          })
    }
}

fn inserts_for(database: Database, index: Size) -> Inserts {
  claim are_inserts_for(database, index, result)

  table = database.schema.tables[index]
  fields = table.fields()
  names = fields.map(field => quoted(table.name_of(field))).join(", ")
  start = "INSERT INTO {quoted(table.name)} ({names}) VALUES"
  Inserts { start, fields, waiting: fields.filter(field => waits(database, index, field)) }
}

fn waits(database: Database, table: Size, field: Field) -> Bool {
  match field {
    :own(column) => is_deferred(database, table, column)
    :copied(copied) => is_deferred(database, table, copied.via) or is_late(database, table, copied)
  }
}

fn is_deferred(database: Database, table: Size, column: Size) -> Bool {
  database.plan.deferred.any(link => link.table == table and link.column == column)
}

fn insert<E>(database: Database, table: Size, row: Size, inserts: Inserts, add: fn([u8]) fails E) {
  claim if succeeds { inserted_values(_, table, row, inserts) returned _ }

  values = inserted_values(database, table, row, inserts)
  add("{inserts.start} ({values.map(literal).join(", ")});\n")
}

fn inserted_values(database: Database, table: Size, row: Size, inserts: Inserts) -> List<Value> {
  claim result.size == inserts.fields.size

  // The fields that wait are inserted empty, and nothing else is changed.
  claim every at, field in inserts.fields {
    if inserts.waiting.has(field) {
      result[at] == :null
    } else {
      result[at] == database.field_value(table, field, row)
    }
  }

  inserts.fields.map(field => {
    if inserts.waiting.has(field) { :null } else { database.field_value(table, field, row) }
  })
}

// The copies that are set by the same statement as the reference that they go through.
fn copies_with(database: Database, link: Link) -> List<Copied> {
  database.schema.tables[link.table].copies.filter(copied => {
    copied.via == link.column and not is_late(database, link.table, copied)
  })
}

fn update<E>(database: Database, link: Link, row: Size, copies: [Copied], add: fn([u8]) fails E) {
  fields = [Field.own(link.column)] + copies.map(copied => Field.copied(copied))
  add(update_text(database, link.table, row, fields))
}

fn is_late(database: Database, table: Size, copied: Copied) -> Bool {
  references.is_late(database.schema, database.plan, table, copied)
}

fn fill_in_late_copies<E>(database: Database, add: fn([u8]) fails E) {
  claim if succeeds { has_late_copies(database, database.schema.tables.size) }

  for table, described in database.schema.tables {
    for passed, copied in described.copies {
      invariant are_copied_if_late(database, table, described.copies[..passed])

      if not is_late(database, table, copied) { continue }
      for row in 0..database.tables[table].count {
        invariant is_copied(database, table, copied, row)

        if database.field_value(table, :copied(copied), row) is :null { continue }
        update_copy(database, table, copied, row, add)
      }
    }
  }
}

// The late copies of the first so many tables are filled in.
spec fn has_late_copies(database: Database, count: Int) -> Bool {
  every table, described in database.schema.tables {
    if table < count { are_copied_if_late(database, table, described.copies) }
  }
}

spec fn are_copied_if_late(database: Database, table: Size, copies: [Copied]) -> Bool {
  every copied in copies {
    if is_late(database, table, copied) {
      is_copied(database, table, copied, row_count(database, table))
    }
  }
}

// In the first so many rows, this copy has been set wherever it has a value.
spec fn is_copied(database: Database, table: Size, copied: Copied, count: Int) -> Bool {
  every row in 0..count {
    database.field_value(table, :copied(copied), row) is :null
      or any update_copy(_, done_table, done, done_row, _) returned _ {
        done_table == table and done == copied and done_row == row
      }
  }
}

fn update_copy<E>(
  database: Database,
  table: Size,
  copied: Copied,
  row: Size,
  add: fn([u8]) fails E,
) {
  add(update_text(database, table, row, [:copied(copied)]))
}

// A table in a circle is referred to, so it has a key by which to find each row.
fn update_text(database: Database, index: Size, row: Size, fields: [Field]) -> Text {
  changes = fields.map(field => equation(database, index, field, row)).join(", ")
  key = equation(database, index, :own(database.key_of(index)), row)
  "UPDATE {quoted(database.schema.tables[index].name)} SET {changes} WHERE {key};\n"
}

fn equation(database: Database, table: Size, field: Field, row: Size) -> Text {
  name = database.schema.tables[table].name_of(field)
  "{quoted(name)} = {literal(database.field_value(table, field, row))}"
}

// Every name is quoted, since "order" and "user" are reserved. No name has a quote in it.
fn quoted(name: Str) -> Text { "\"{name}\"" }

fn literal(value: Value) -> Text {
  match value {
    :null => "NULL"
    :bare(text) => text
    :text(text) => "'{text.replace("'", "''")}'"
  }
}

expect literal(:text("'); DROP TABLE t; --")) == "'''); DROP TABLE t; --'"
