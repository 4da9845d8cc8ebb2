test "only the latest news is kept" {
  var state = State {}
  for number in 1..=105 { state.announce(:paradox(number)) }
  expect state.news_after(0) == List.filled_by(100, i => News.paradox(i + 6))
  expect state.news_after(104) == [:paradox(105)]
}
