fn found(listed: [Text], cell: Str, last: Size = 0) -> Size? {
  names = Names(listed.map(name => Product { name, demand: 1.0, margin: 1.0 }))
  var guess = Guess { last }
  names.find("x,{cell},12345678", 2, 2 + cell.size, edit guess)
}

test "names of any length are told apart by any one byte" {
  size = each(1, 7, 8, 9, 16, 17, 24, 25, 40)
  listed = List.filled_by(size, at => "{"a".repeat(at)}b{"a".repeat(size - at - 1)}")
  for at, name in listed {
    expect found(listed, name) == at and found(listed, "\"{name}\"") == at
    expect found(listed, "{name}a") is none and found(listed, "{name}\0") is none
  }

  expect found(listed, "a".repeat(size)) is none and found(listed, "") is none
}

// A search seldom compares two different names, since their hashes part them. A guess does.
test "a wrong guess is never taken, even if it's only one byte out" {
  for size in 1..=40 {
    plain = "a".repeat(size)
    for at in 0..size {
      near = "{"a".repeat(at)}b{"a".repeat(size - at - 1)}"
      expect found([plain, near], plain, last: 1) == 0 and found([plain], near) is none
    }
  }
}

test "a name that needs quotes is only found with them" {
  listed: List<Text> = ["Tea, green", `12" pizza`]
  expect found(listed, `"Tea, green"`) == 0 and found(listed, `"12"" pizza"`) == 1
  expect found(listed, "Tea, green") is none and found(listed, `12" pizza`) is none
}
