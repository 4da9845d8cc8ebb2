import ./commands { read_command }

test "a heading has nothing after write but digits, commas, # and spaces" {
  expect is_heading(each("write", " WRITE\t#1, 2 ", "write 1 2", "write1", "write ,"))
  expect not is_heading(each("", "1", "writer", "write 1.", "write 1 So", "write -1", "read 1"))
  expect not is_heading(concat(["write 1", [u8(0xff)]]))
}

test "an odd character doesn't make a heading of any other line" {
  line =
    each("write 1 So", "write 1 母", "write 1 ½", "write 1 🔑", "wr ite 1", "слово 1", "read 1")
  expect not is_heading("{each("", "\u{a0}")}{line}")
}

test "a letter of one line can have odd characters, and a tab isn't one" {
  letter = "write 1 So\u{a0}\u{200b}"
  expect not is_heading(letter) and read_command(letter) == :write([1], "So\u{a0}\u{200b}")
  heading = "\tWRITE\t1 "
  expect not has_odd_character(heading) and read_command(heading) == :start_sheet([1])
}
