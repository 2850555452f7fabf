// The cells that are being filled, and the indexes that follow them.
part of agreement

// Slots are named by their positions, and the first `begun` are in use. The `debt` counts the cells
// and uses that they lack.
type Board {
  database: Database,
  slots: List<Slot>,
  ordered_dates: Set<Place>,
  holders: Map<Place, Map<List<Int>, Size>>,  // Which row has each combination of a unique list.
  begun: Size = 0,
  debt: Int = 0,
  move: Move = Move {},
  work: Int = 0,     // How many cells have been tried or changed.
  clashes: Int = 0,  // How many targets were turned down for a unique list.
  rng: Rng,
}

// A column of references.
type Slot {
  place: Place,
  row_count: Size,
  target_count: Size,
  is_optional: Bool,
  is_internal: Bool,  // Whether it refers to its own table.
  should_stay: Bool = false,
  uses: Span,
  list: List<Size>,
  list_place: Place,
  rules: List<Rule>,
  orders: List<Order>,  // These go through this reference.
  is_usable: List<Bool>,
  guide: Rule?,  // The `is` that leaves a row the fewest targets.
  dealt: Cells,
  wanted: Int,                 // How many rows should be filled.
  rows: Buckets,               // These are by their target, and the empty ones come last.
  open: Buckets,               // The targets that have room, by their side of the guide.
  loads: Buckets,              // The targets, by their Load.
  readers: List<Reader> = [],  // These are in the order of their slots.
  debt: Int = 0,
  accepted_miss: Int = 0,  // How far from `wanted` the last try at its share ended.
}

// How a target's uses stand. If it has just its minimum and no room, it has no load.
type Load = lacking | enough | spare | full

// A slot whose conditions read another's cell, in its own row or in the one that it reaches
// `through` a slot.
data Reader { slot: Size, through: Size? }

// A condition. Each side stands for a row of a table that has `key_count` of them.
data Rule { left: Route, right: Route, is_equal: Bool, key_count: Size }

// Leads from a row through up to two slots.
data Route { via: Size?, slot: Size? }

fn open_bucket(key: Size, is_lacking: Bool) -> Size {
  key * 2 + if is_lacking { 0 } else { 1 }
}

fn Slot.empty_rows(self) -> [Size] { @rows.items(@target_count) }

fn Slot.filled(self) -> Int { @row_count - @empty_rows().size }

fn Slot.uses_of(self, target: Size) -> Int { @rows.items(target).size }

fn Slot.is_full(self, target: Size) -> Bool { @uses_of(target) == @uses.high }

fn Board.new(take draft: Database, orders: [Order], seed: u64) -> Board {
  var database = draft
  places = concerned(database.schema)
  var slots = places.map(place => Slot.take_out(edit database, orders, places, place))
  for at in 0..slots.size {
    for Rule { left, right, .. } in copy slots[at].rules {
      sources: List<(Size?, Size?)> = [(left.slot, at), (right.slot, right.via), (right.via, none)]
      for (source, through) in sources {
        slots[source else continue].readers.push_unique(Reader { slot: at, through })
      }
    }
  }

  listed = slots.filter(slot => not slot.list.is_empty())
  holders = Map.of(listed, slot => (slot.list_place, Map<List<Int>, Size>()))
  ordered_dates = Set.of(orders.map(order => order.earlier) + orders.map(order => order.later))
  Board { database, slots, ordered_dates, holders, rng: chance.stream(seed, "", "conditions") }
}

fn Slot.take_out(edit draft: Database, orders: [Order], places: [Place], place: Place) -> Slot {
  reference = draft.schema.reference(place)
  row_count = draft.tables[place.table].count
  target_count = draft.tables[reference.target].count
  dealt = draft.take_cells(place)

  var rows = Buckets.new(target_count + 1, row_count)
  for row in 0..row_count { rows.put(row, target_count) }
  column = draft.schema.column(place)
  rules = column.conditions.map(condition => rule_of(draft, places, place, condition))
  guide = rules.filter(rule => rule.is_equal).max_by(rule => rule.key_count)
  Slot {
    place,
    row_count,
    target_count,
    is_optional: column.is_optional(),
    is_internal: reference.target == place.table,
    uses: Span { low: reference.uses.low, high: most_uses(draft, place) },
    list: draft.schema.combination_list(place),
    list_place: draft.schema.list_place(place),
    rules,
    orders: orders.filter(order => order.reference() == place),
    is_usable: List.filled(target_count, true),
    guide,
    wanted: dealt.count(cell => cell is not none),
    dealt,
    rows,
    open: Buckets.new(2 * (guide?.key_count else 1), target_count),
    loads: Buckets.new(Load.all.size, target_count),
  }
}

// The lower this is, the sooner the search can tell that a target has no room.
fn most_uses(draft: Database, place: Place) -> Int {
  Reference { target, uses } = draft.schema.reference(place)
  table = draft.schema.tables[place.table]
  count = draft.tables[place.table].count
  most = min(uses.high, count - uses.low * (draft.tables[target].count - 1))
  demand = table.unique_with(place.column) else return most

  // A target can be used once with each combination of the rest of its list.
  (free, tied) = ties.split(draft.schema, place.table, demand.columns)
  if not free.has(place.column) { return most }
  var sizes =
    tied.filter(tie => not tie.is_equal).map(tie => max(draft.tables[tie.target].count - 1, 0))
  for column in free.filter(column => column != place.column) {
    sizes.push(match table.columns[column].kind.supply() {
      :endless => most
      :values(size) => min(size, most)
      :rows_of(other) => draft.tables[other].count
    })
  }

  var combinations = min(1, most)
  for size in sizes { combinations = min(combinations * size, most) }
  combinations
}

fn rule_of(draft: Database, places: [Place], place: Place, condition: Condition) -> Rule {
  target = draft.schema.reference(place).target
  left = draft.schema.side_place(target, condition.left)
  keys = if condition.left.is_key { target } else { draft.schema.reference(left).target }
  Rule {
    left: route_of(draft.schema, places, target, condition.left),
    right: route_of(draft.schema, places, place.table, condition.right),
    is_equal: condition.is_equal,
    key_count: draft.tables[keys].count,
  }
}

fn route_of(schema: Schema, places: [Place], table: Size, side: Side) -> Route {
  Route {
    via: if side.via is some(column) { places.find(Place { table, column }) } else { none },
    slot: if side.is_key { none } else { places.find(schema.side_place(table, side)) },
  }
}

fn Board.cell(self, at: Size, row: Size) -> Size? {
  Size(try @database.cell(@slots[at].place, row))
}

// The row that a route leads to, or none if a cell on the way is empty.
fn Board.value(self, route: Route, row: Size) -> Size? {
  owner = if route.via is some(via) { try @cell(via, row) } else { row }
  if route.slot is some(slot) { @cell(slot, owner) } else { owner }
}

fn Board.holds(self, rule: Rule, row: Size, target: Size) -> Bool {
  left = @value(rule.left, target)
  (left is not none and left == @value(rule.right, row)) == rule.is_equal
}

fn Board.agrees(self, at: Size, row: Size, target: Size) -> Bool {
  @slots[at].rules.all(rule => @holds(rule, row, target))
}

// Whether the row could refer to this target, whatever the other references were.
fn Board.may_refer(self, at: Size, row: Size, target: Size) -> Bool {
  (target < row or not @slots[at].is_internal)
    and @slots[at].is_usable[target]
    and @slots[at].orders.all(order => @is_in_order(order, row, target))
}

fn Board.is_in_order(self, order: Order, row: Size, target: Size) -> Bool {
  later = @database.seconds(order.later, row) else return true
  @database.seconds(order.earlier, target) is some(earlier) and order.gap.after(earlier).has(later)
}

// Whether the row could refer to this target, with no other cell changed.
fn Board.fits(edit self, at: Size, row: Size, target: Size) -> Bool {
  @work += 1
  if @slots[at].is_full(target) { return false }
  if not @may_refer(at, row, target) or not @agrees(at, row, target) { return false }
  if @holder(at, row, target) is none { return true }
  @clashes += 1
  false
}

// The row's cells in the slot's unique list, if it had this target and none were empty.
fn Board.combination(self, at: Size, row: Size, target: Size?) -> List<Int>? {
  Slot { place, list, .. } = @slots[at]
  if list.is_empty() { return none }
  var cells = List<Int>()
  for column in list {
    listed = Place { table: place.table, column }
    cells.push(if listed == place { try target } else { try @database.cell(listed, row) })
  }

  cells
}

// The row that this one would repeat, if it had this target.
fn Board.holder(self, at: Size, row: Size, target: Size) -> Size? {
  combination = try @combination(at, row, target)
  @holders[@slots[at].list_place].get(combination)
}

fn Board.set(edit self, at: Size, row: Size, cell: Size?) {
  place = @slots[at].place
  was = @cell(at, row)
  if @combination(at, row, was) is some(given_up) {
    _ = @holders[@slots[at].list_place].swap_remove(given_up)
  }

  if @combination(at, row, cell) is some(taken) { @holders[@slots[at].list_place][taken] = row }
  @database.tables[place.table].columns[place.column][row] = cell

  @count_use(at, was, -1)
  @slots[at].rows.put(row, cell else @slots[at].target_count)
  @count_use(at, cell, 1)
  if was is some(target) { @refile(at, target) }
  if cell is some(target) { @refile(at, target) }
  for number in 0..@slots[at].readers.size {
    Reader { slot, through } = @slots[at].readers[number]
    if slot < @begun and through == slot { @refile(slot, row) }
  }
}

// Keeps the debt up to date. The uses that it sees have to include this one.
fn Board.count_use(edit self, at: Size, cell: Size?, change: Int) {
  if cell is some(target) {
    if @slots[at].uses_of(target) <= @slots[at].uses.low { @owe(at, -change) }
  } else if not @slots[at].is_optional {
    @owe(at, change)
  }
}

fn Board.owe(edit self, at: Size, more: Int) {
  @slots[at].debt += more
  @debt += more
}

// Moves a target to the buckets that it now belongs in. If its side of the guide is empty, it has
// no room.
fn Board.refile(edit self, at: Size, target: Size) {
  key = if @slots[at].guide is some(rule) { @value(rule.left, target) } else { some(0) }
  edit slot = @slots[at]
  uses = slot.uses_of(target)
  has_room = uses < slot.uses.high and key is not none and slot.is_usable[target]
  load: Load? = if uses < slot.uses.low {
    :lacking
  } else if uses > slot.uses.low {
    if has_room { :spare } else { :full }
  } else {
    if has_room { :enough } else { none }
  }

  slot.loads.put(target, load.map(known => Int(known)))
  slot.open.put(
    target,
    if has_room { key.map(it => open_bucket(it, load == :lacking)) } else { none },
  )
}
