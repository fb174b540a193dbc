test "a whole strip of extreme digits fits, when every bit of every route is set" {
  digit = each(i16(-32_768), 32_767)
  sums = of_layer([[0xffff; 32]; max_rows], each(0, 8), [digit; 32 * max_rows], max_rows)
  expect sums.all(sum => sum == Int(digit) * 32 * max_rows)
}
