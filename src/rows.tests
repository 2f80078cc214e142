test "a quantile is the sorted list's, with ties and NaNs too" (values: [u8], percent: u8) {
  for copies in [1, 3, 20] {
    list = values.repeat(copies).map(value => if value == 7 { F64.nan() } else { F64(value % 40) })
    if list.is_empty() { return }

    share = F64(percent % 101) / 100.0
    expect quantile(list, share).bits() == sorted_quantile(list, share).bits()
  }
}

test "the listed ways are the ones that would be worked out" {
  for count in 1..most_listed + 3 {
    start = count / 3
    found = ways<48>(count, start)
    for k in 0..min(48, count - start) {
      expect found.at(k) == direction(F64(start + k) / F64(count))
    }
  }
}
