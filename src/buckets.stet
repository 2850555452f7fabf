// Keeps numbered items in numbered buckets. Moving an item takes the same time however many there
// are.

pub type Buckets { members: List<List<Size>>, spots: List<Spot?> }

data Spot { bucket: Size, position: Size }

// No item is in a bucket at first.
pub fn Buckets.new(bucket_count: Size, item_count: Size) -> Buckets {
  Buckets { members: List.filled(bucket_count, List<Size>()), spots: List.filled(item_count, none) }
}

// These are in no particular order.
pub fn Buckets.items(self, bucket: Size) -> [Size] { @members[bucket] }

// With no bucket, this just takes the item out.
pub fn Buckets.put(edit self, item: Size, bucket: Size?) {
  if @spots[item] is some(spot) {
    if spot.bucket == bucket { return }
    _ = @members[spot.bucket].swap_remove(spot.position)
    if @members[spot.bucket].get(spot.position) is some(moved) { @spots[moved] = spot }
  }

  @spots[item] = none
  if bucket is some(home) {
    @spots[item] = Spot { bucket: home, position: @members[home].size }
    @members[home].push(item)
  }
}

type Small = Int where 0 <= it <= 3

test "each item is in just the bucket that it was last put in" (moves: List<(Small, Small?)>) {
  var buckets = Buckets.new(4, 4), homes: List<Int?> = List.filled(4, none)
  for (item, bucket) in moves {
    buckets.put(item, bucket)
    homes[item] = bucket
  }

  for bucket in 0..4 {
    expected = List.filled_by(4, item => Size(item)).filter(item => homes[item] == bucket)
    expect buckets.items(bucket).sorted() == expected
  }
}
