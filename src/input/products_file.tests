pub const header = "name,demand,margin,protected\n"

test "columns are found by name, in a file as a spreadsheet writes it" {
  text = "\u{feff}Margin,aisle, Name ,protected,demand\r\n-0.5,4,\"Tea, green\",YES, 12 \r\n\r\n2,4,Jam,,1e3"
  expect read_products(text) == [
    Product { name: "Tea, green", demand: 12.0, margin: -0.5, is_protected: true },
    Product { name: "Jam", demand: 1000.0, margin: 2.0 },
  ]
}

fn product_refusal(rows: Str) -> Text {
  _ = read_products("{header}{rows}") catch e { return "{e}" }
  "accepted"
}

test product_refusal {
  ""                  => "accepted"
  "a,0,-1e100,no"     => "accepted"
  " ,1,1,"            => "line 2: the product has no name"
  "a,1,1,\n\na ,2,2," => "line 4: the product a is already listed"
  "a,-1,1,"           => "line 2: the demand must be a number from 0 to 1e+100, not -1"
  "a,nan,1,"          => "line 2: the demand must be a number from 0 to 1e+100, not nan"
  "a,1,1e101,"        => "line 2: the margin must be a number from -1e+100 to 1e+100, not 1e101"
  "a,1,1,maybe"       => "line 2: protected must be yes, no or blank, not maybe"
}

test "a missing column or cell is refused" {
  expect read_products("") fails InputError.missing_column("name", none)
  expect read_products("name,demand,margin,protect\n") fails InputError.missing_column(
    "protected",
    none,
  )
  expect read_products("{header}a,1,1") fails csv.ParseError { line: 2, kind: :wrong_cell_count }
}

test "a heading that's repeated is refused, so no column of protected products is overlooked" {
  extra = each("protected", " Protected", "note,note")
  expect read_products("name,demand,margin,protected,{extra}\n") fails csv.ParseError {
    line: 1,
    kind: :duplicate_column,
  }
}

test "a line break isn't blamed for an earlier mistake, or for a quote that opens no cell" {
  expect product_refusal(" ,1,1,\n\"b\n\",1,1,\n") == "line 2: the product has no name"
  expect read_products("{header}a,1,1\n\"b\n\",1,1,\n") fails csv.ParseError {
    line: 2,
    kind: :wrong_cell_count,
  }

  expect read_products("{header}12\" a,1,1,\n9\" b,1,1,\n") fails csv.ParseError {
    line: 2,
    kind: :bare_quote,
  }

  expect read_products("{header}a,1,1,\"ye") fails csv.ParseError { line: 2, kind: :unclosed_quote }
}
