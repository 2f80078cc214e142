// Counts how many items fall in each bin. The grid's squares and the size histogram both use this.

pub fn by_bin<T>(items: [T], bin_count: Size, bin_of: pure fn(T) -> Int) -> List<Int> {
  claim result.size == bin_count
  claim result.sum() == items.size
  claim every bin in 0..bin_count { result[bin] == items.count(item => bin_of(item) == bin) }

  var counts = List.filled(bin_count, 0)
  for item in items { counts[bin_of(item)] += 1 }
  counts
}

expect by_bin([12, 31, 15], 4, n => n / 10) == [0, 2, 0, 1]
