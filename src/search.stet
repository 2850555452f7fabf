// Searches for the rows of a group that can't all leave room for later dates, or that didn't meet
// their conditions at the first try. Which row should take which is a packing problem, so this
// makes the attempts in `schedule.attempts`, and then gives up.
import ./agreement { Unmet }
import ./chance
import ./conditions
import ./counts { Leaning }
import ./database { Database }
import ./date_order { Order }
import ./dated
import ./dealer
import ./loosening
import ./refusal { Reason, Refusal }
import ./repeats
import ./room { Stage, Stuck }
import ./schedule { Repeating }
import ./schema { Count, Place, Schema }

pub fn rows(
  described: Schema,
  narrowed: Schema,
  orders: [Order],
  brittle: [Order],
  seed: u64,
) -> Database {
  var stuck = List<Place>(), unmet = List<Place>(), seeds = chance.stream(seed, "", "attempts")
  var loosened = copy narrowed
  for tactics in schedule.attempts() {
    match tactics.phase {
      :as_asked | :other_counts => {}
      :giving_way => if not unmet.is_empty() { loosening.fill_more_dates(edit loosened, orders) }
      :last_resort => loosening.step_all(edit loosened, orders, seeds.next())
    }

    blamed = if tactics.is_leaning { latest_first(unmet, stuck) } else { [] }
    urgent = copy stuck
    attempt = Attempt {
      schema: loosened,
      orders,
      seed: seeds.next(),
      wishes: leanings(narrowed, orders, blamed),
      urgent,
      stage: tactics.stage,
      brittle,
    }

    {
      return attempt.rows()
    } catch failure {
      match failure {
        Stuck(failed) => stuck = latest_first(failed.places, stuck)
        Unmet(failed) => unmet = latest_first(failed.places, unmet)
        Refusal(refused) => fail refused
      }
    }

    // Repeated rows are there to help conditions, so for dates alone they're a last resort.
    if tactics.repeating is some(repeating)
        and (not unmet.is_empty() or tactics.phase is :last_resort)
        and attempt.with_repeats(repeating) is some(made) {
      return made
    }
  }

  fail gave_up(described, orders, stuck, unmet)
}

fn latest_first(latest: [Place], earlier: [Place]) -> List<Place> {
  latest + earlier.filter(other => not latest.has(other))
}

// One try at a group's rows. The `urgent` references and dates found no room before.
pub data Attempt {
  schema: read Schema,
  orders: [Order],
  seed: u64,
  wishes: Map<Size, Leaning> = Map(),
  urgent: [Place] = [],
  stage: Stage = :early,
  brittle: [Order] = [],
}

pub fn Attempt.rows(self) -> Database {
  counted = date_order.counted(@schema, @orders)
  @rows_for(counted, dated.choose_counts(counted, @orders, @seed, @wishes))
}

// Searches for fewer rows, and repeats them. It's none if that fails, or there can't be fewer.
fn Attempt.with_repeats(self, repeating: Repeating) -> Database? {
  counted = date_order.counted(@schema, @orders)
  row_counts = dated.choose_counts(counted, @orders, @seed, @wishes)
  fewer = repeats.fewer(counted, @orders, row_counts, repeating.divisor, repeating.least_uses)
  if fewer == row_counts { return none }
  found = @rows_for(counted, fewer) catch Stuck(_) | Unmet(_) { return none }
  quotas = dated.quotas(counted, @orders, row_counts)
  repeats.fill(dealer.tables(counted, row_counts, quotas, [], @seed), found, @orders)
}

fn Attempt.rows_for(self, counted: Schema, row_counts: [Count]) -> Database {
  var draft = dealer.draft(counted, @orders, row_counts, @urgent, @seed)
  draft.schema = @schema
  room.make(edit draft, @orders, @brittle, @urgent, @stage, @seed)
  agreement.mend(edit draft, @orders, @seed)
  draft
}

// A reference or a date has the most room if it has few rows, and its target has many.
fn leanings(schema: Schema, orders: [Order], blamed: [Place]) -> Map<Size, Leaning> {
  var found = Map<Size, Leaning>()
  for place in reverse blamed {
    found[place.table] = :least
    if schema.column(place).kind is :reference(reference) { found[reference.target] = :greatest }
    for order in orders {
      if order.later == place and order.earlier.table != place.table {
        found[order.earlier.table] = :greatest
      }
    }
  }

  found
}

fn gave_up(schema: Schema, orders: [Order], stuck: [Place], unmet: [Place]) -> Refusal {
  var reasons = Set<Reason>()
  for order in orders {
    if not (stuck + unmet).any(place => place == order.later or place == order.reference()) {
      continue
    }

    reasons.extend(date_order.reasons(schema, order))
    reasons.extend(counts.reasons_for_order(schema, order))
  }

  for place in unmet {
    // Any condition in a unique list can leave the list's other references without room.
    for column in schema.unique_list(place) + [place.column] {
      listed = Place { table: place.table, column }
      if schema.column(listed).conditions.is_empty() { continue }
      reasons.add(conditions.reason(schema, listed))
    }

    reasons.extend(counts.reasons_for_condition(schema, place))
  }

  :conflict("no rows were found that meet all of these, though there may be some", reasons.keys())
}
