import random
import ./audit
import ./parse
import ./samples
import ./where_samples

// The search seldom comes to this, so it's tried here on descriptions that don't need it.
test "rows that repeat those of a smaller search meet the description" (seed: u64) {
  set_time_limit(120s)
  var rng = random.new(seed)
  described = parse.schema(samples.describe(where_samples.draw_accepted(edit rng, seed)))
  orders = date_order.orders(described)
  schema = date_order.narrow(described, orders)
  for divisor in [2, 5, 100] {
    made = Attempt { schema, orders, seed }.with_repeats(Repeating { divisor, least_uses: 0 })
      else continue
    expect audit.flaw(made.widened(described), orders) == none
  }
}
