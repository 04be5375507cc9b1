test "a number loses its leading zeros, and no others" {
  zeros = "0".repeat(each(0, 1, 3, 500))
  number = each("0", "7", "100", "101", "123456789012345678901234567890123456789012345")
  expect shortest("{zeros}{number}") == number
}

test "any other key keeps its zeros, and an empty one isn't zero" {
  key = each(
    "",
    "P007",
    "07A",
    "-07",
    "+07",
    "07.0",
    "0 7",
    "0x7",
    "07e1",
    "0٧",
    "0７",
    "07\u{200b}",
  )
  expect shortest(key) == key
}
