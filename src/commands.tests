test "a reply begins with a letter's number, a time, or neither" {
  expect parse("reply So ~soon~?") == :first_reply(24h, "So ~soon~?")
  expect parse("reply 90m 3 cheers") == :first_reply(90m, "3 cheers")
  expect parse(each("reply 3 So", " REPLY  #3  So ")) == :further_reply(3, "So")
  expect parse("reply") fails :usage(_)
}

test "a journey takes from a minute to a week" {
  expect parse("reply 1m So") == :first_reply(1m, "So")
  expect parse(each("reply 7d So", "reply 168h So")) == :first_reply(168h, "So")
  time = each("0m", "8d", "10081m", "30s", "3,4", "#", "9223372036854775807d", "9".repeat(30))
  expect parse("reply {time} So") fails :bad_journey
}

test "a letter names up to ten missing ones, and each counts once" {
  expect parse("write 7,#3,7 2 days") == :write([3, 7], "2 days")
  expect parse("write 7,3") == :start_sheet([3, 7])
  expect parse("write 1,2,3,4,5,6,7,8,9,10 So") is :write(_, _)
  expect parse("write 1,2,3,4,5,6,7,8,9,10,11 So") fails :too_many_letters
  expect parse(each("write", "write Dear Ada", "write 3, 4 So")) fails :usage(_)
}

test "a letter of one line needs more than digits, commas, # and spaces" {
  expect parse("write 1 {each("2", ",2", "#2, 3", "#", "2\u{a0}3")}") fails :usage(_)
  expect parse("write 1 2.") == :write([1], "2.")
}

test "a draft's label is one letter, in either case" {
  expect parse("desk") == :desk
  expect parse(each("desk a", " DESK  A ")) == :show_draft("A")
  expect parse("desk {each("1", "AB", "A B", "é")}") fails :usage(_)
}

test "a sentence never sends or burns a draft" {
  expect parse("Send b") == :send("B")
  expect parse("Burn a") == :burn("A")
  expect parse(each("send", "burn", "Send a reply soon", "Burn a candle", "burn all")) fails :usage(
    _
  )
}

test "an edit names a draft and a line, and the rest is its text" {
  expect parse("amend a 3  4 owls. ") == :revise("A", :amend(3, "4 owls."))
  expect parse("INSERT E 1") == :revise("E", :insert(1, ""))
  expect parse("{each("amend", "insert")} {each("", "A", "3 So", "A So", "A -1 So")}") fails :usage(
    _
  )
}

test "address takes the numbers that write does" {
  expect parse("address a 7,#3,7") == :revise("A", :address([3, 7]))
  expect parse("address A {each("", "1 2", "1, 2", "1,", "1 So")}") fails :usage(_)
  expect parse("address A 1,2,3,4,5,6,7,8,9,10,11") fails :too_many_letters
}
