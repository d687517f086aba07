fn found(listed: [Text], cell: Str) -> Size? {
  names = Names(listed.map(name => Product { name, demand: 1.0, margin: 1.0 }))
  var guess = Guess {}
  names.find("x,{cell},12345678", 2, 2 + cell.size, edit guess)
}

test "names of any length are told apart by any one byte" {
  size = each(1, 7, 8, 9, 16, 17, 24, 25, 40)
  listed = List.filled_by(size, at => "{"a".repeat(at)}b{"a".repeat(size - at - 1)}")
  for at, name in listed {
    expect found(listed, name) == at and found(listed, "\"{name}\"") == at
    expect found(listed, "{name}a") is none and found(listed, "{name}\0") is none
  }

  expect found(listed, "a".repeat(size)) is none and found(listed, "") is none
}

test "a name that needs quotes is only found with them" {
  listed: List<Text> = ["Tea, green", `12" pizza`]
  expect found(listed, `"Tea, green"`) == 0 and found(listed, `"12"" pizza"`) == 1
  expect found(listed, "Tea, green") is none and found(listed, `12" pizza`) is none
}
