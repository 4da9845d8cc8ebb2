test "a quotation is found when it starts inside a near miss" {
  expect has_quote(["no", "no", "no", "yes"], ["no", "no", "yes"])
  expect has_quote(["a", "b", "a", "b", "a", "c"], ["a", "b", "a", "c"])
  expect not has_quote(["a", "b", "a", "b", "c"], ["a", "b", "a", "c"])
}
