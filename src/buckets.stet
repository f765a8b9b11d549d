// Items that have been sorted by a small number, so that each number's are together and in order.

pub type Buckets<T: Plain> {
  pub readonly items: List<T>,
  pub readonly starts: List<Size>,  // For each bucket, and then the end of the last.
}

pub inline fn Buckets.of<T: Plain>(
  bucket_count: Size,
  item_count: Size,
  bucket_of: fn(Int) -> Int,
  item: fn(Int) -> T,
) -> Buckets<T> {
  var starts = List<Size>.filled(bucket_count + 1, 0)
  for at in 0..item_count { starts[bucket_of(at)] += 1 }
  for bucket in 0..bucket_count { starts[bucket + 1] += starts[bucket] }

  var items = if item_count == 0 { List<T>() } else { List.filled(item_count, item(0)) }
  for at in reverse 0..item_count {
    edit start = starts[bucket_of(at)]
    start -= 1
    items[start] = item(at)
  }

  Buckets { items, starts }
}

pub inline fn Buckets.get<T: Plain>(self, bucket: Int) -> [T] {
  @items[@starts[bucket]..@starts[bucket + 1]]
}
