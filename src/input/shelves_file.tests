import ../catalog { Product }
import ./products_file { header, read_products }

test "shelves are read as products are, and a blank least is 0" {
  text = "\u{feff}Least,note, SHELF ,space\r\n2,,\"Tea, loose\", 040 \r\n\r\n ,x, Jam ,0"
  shelves = read_shelves(text)
  expect shelves
    == [Shelf { name: "Tea, loose", space: 40, least: 2 }, Shelf { name: "Jam", space: 0 }]
  expect read_products("Width,shelf,{header} 7 ,Jam ,a,1,2,", shelves)
    == [Product { name: "a", demand: 1.0, margin: 2.0, shelf: 1, width: 7 }]
}

fn shelf_refusal(shelves: Str, places: Str) -> Text {
  _ = {
    listed = read_shelves("shelf,space,least\n{shelves}")
    read_products("name,demand,margin,protected,shelf,width\np,1,1,,{places}", listed)
  } catch e {
    return "{e}"
  }

  "accepted"
}

test shelf_refusal {
  "a,1000000000,1000000000", "a,1000000000" => "accepted"
  " ,1,1", "a,1"                            => "line 2: the shelf has no name"
  "a,1,\n\na ,2,", "a,1"                    => "line 4: the shelf a is already listed"
  "a,1,", "A,1"                             => "line 2: there's no shelf called A"
  "a,1,", ",1"                              => `line 2: there's no shelf called ""`
  "", "a,1"                                 => "line 2: there's no shelf called a"
}

test "a space, a least or a width is digits alone, in its range" {
  bad = each("-1", "-0", "+1", "1.0", "1e3", "1_0", "x", "1000000001", "99999999999999999999")
  rule = "to 1000000000, in digits, not "
  expect shelf_refusal("a,{bad},", "a,1")
    .starts_with("line 2: the space must be a whole number from 0 {rule}")
  expect shelf_refusal("a,1,{bad}", "a,1")
    .starts_with("line 2: the least must be a whole number from 0 {rule}")
  expect shelf_refusal("a,1,", "a,{each(bad, "0", "")}")
    .starts_with("line 2: the width must be a whole number from 1 {rule}")
  expect shelf_refusal("a,,1", "a,1").starts_with("line 2: the space must be")
}

test "a missing column about shelves is refused with the header's line" {
  expect read_shelves("") fails InputError.missing_column("shelf", some(1))
  expect read_shelves("\nshelf,space\n") fails InputError.missing_column("least", some(2))
  expect read_products("shelf,{header}", List<Shelf>()) fails InputError.missing_column(
    "width",
    some(1),
  )
}
