import math
import random
import ./convert { row_of }

const header = "name,demand,margin,protected\n"

fn with_pairs(pairs: Str) -> Chances {
  products = read_products("{header}a,1,1,\nb,1,1,\nc,1,1,\nd,1,1,\n")
  read_substitutes("from,to,chance\n{pairs}", products)
}

test "columns are found by name, in a file as a spreadsheet writes it" {
  text = "\u{feff}Margin,aisle, Name ,protected,demand\r\n-0.5,4,\"Tea, green\",YES, 12 \r\n\r\n2,4,Jam,,1e3"
  expect read_products(text) == [
    Product { name: "Tea, green", demand: 12.0, margin: -0.5, is_protected: true },
    Product { name: "Jam", demand: 1000.0, margin: 2.0 },
  ]
}

test "shoppers who try no other product leave" {
  table = with_pairs("a,c,0.25\nb,a,1\na,b,0.5\n")
  expect row_of(table, 0, 5) == [0.0, 0.5, 0.25, 0.0, 0.25]
  expect List.filled_by(4, product => row_of(table, product, 5)[4]) == [0.25, 1e-100, 1.0, 1.0]
}

test "only the least share leaves if the chances add up to 1, apart from rounding" {
  short = row_of(with_pairs("a,b,0.01\na,c,0.29\na,d,0.7"), 0, 5)
  expect math.exact_sum(short[..4]) < 1.0 and short[4] == 1e-100
  expect row_of(with_pairs("a,b,0.1666667\na,c,0.1666667\na,d,0.6666667"), 0, 5)[4] == 1e-100
}

fn product_refusal(rows: Str) -> Text {
  _ = read_products("{header}{rows}") catch e { return "{e}" }
  "accepted"
}

test product_refusal {
  ""                  => "accepted"
  "a,0,-1e100,no"     => "accepted"
  " ,1,1,"            => "line 2: the product has no name"
  "a,1,1,\n\na ,2,2," => "line 4: the product a is already listed"
  "a,-1,1,"           => "line 2: the demand must be a number from 0 to 1e+100, not -1"
  "a,nan,1,"          => "line 2: the demand must be a number from 0 to 1e+100, not nan"
  "a,1,1e101,"        => "line 2: the margin must be a number from -1e+100 to 1e+100, not 1e101"
  "a,1,1,maybe"       => "line 2: protected must be yes, no or blank, not maybe"
}

fn pair_refusal(pairs: Str) -> Text {
  _ = with_pairs(pairs) catch e { return "{e}" }
  "accepted"
}

test pair_refusal {
  ""                        => "accepted"
  "x,a,0.5"                 => "line 2: there's no product called x"
  "a,B,0.5"                 => "line 2: there's no product called B"
  "a,a,0.5"                 => "line 2: the product a can't be its own substitute"
  "a,b,0\nb,a,0.1\na,b,0.2" => "line 4: the chance from a to b is already listed"
  "a,b,50"                  => "line 2: the chance must be a number from 0 to 1, not 50"
  "a,b,-0.1"                => "line 2: the chance must be a number from 0 to 1, not -0.1"
  "a,b,0.6\na,c,0.41"       => "the chances from a add up to 1.01, which is over 1"
  "c,a,0.6\nc,d,0.6"        => "the chances from c add up to 1.2, which is over 1"
  "a,b,0.5\na,c,0.5000009"  => "accepted"
  "a,b,0.5\na,c,0.500001"   => "accepted"
  "a,b,0.5\na,c,0.5000011"  => "the chances from a add up to 1.0000011, which is over 1"
}

type Substitutes = Int where 2 <= it <= 12
type Places = Int where 6 <= it <= 14

// Cuts a total into chances. It's in units of their last place, so they add up to it on paper.
fn chances_adding_up_to(total: Int, places: Places, count: Substitutes, seed: Int) -> List<Text> {
  var rng = random.new(seed)
  one = 10.pow(places)
  cuts = List.filled_by(count - 1, _ => rng.between(max(total - one, 0), min(total, one))).sorted()
  edges = [0] + cuts + [total]
  List.filled_by(count, at => "{edges[at + 1] - edges[at]}e-{places}")
}

test "a total is judged as it's written, however its decimals round to floats" (
  places: Places,
  count: Substitutes,
  seed: Int,
) {
  one = 10.pow(places)
  limit = one + one / 1_000_000
  products = List.filled_by(count + 1, at => Product { name: "p{at}", demand: 1.0, margin: 1.0 })
  for total in [one - 1, one, one + 1, limit - 1, limit, limit + 1] {
    var text = "from,to,chance\n"
    for to, chance in chances_adding_up_to(total, places, count, seed) {
      text.add("p{count},p{to},{chance}\n")
    }

    if total > limit {
      expect read_substitutes(text, products) fails InputError.chances_over_one(_, _)
    } else {
      leaving = row_of(read_substitutes(text, products), count, count + 2)[count + 1]
      expect (leaving > 1e-100) == (total < one)
    }
  }
}

test "a missing column or cell is refused" {
  expect read_products("") fails InputError.missing_column("name", none)
  expect read_products("name,demand,margin,protect\n") fails InputError.missing_column(
    "protected",
    none,
  )
  expect read_products("{header}a,1,1") fails csv.ParseError { line: 2, kind: :wrong_cell_count }
}

test "a heading that's repeated is refused, so no column of protected products is overlooked" {
  extra = each("protected", " Protected", "note,note")
  expect read_products("name,demand,margin,protected,{extra}\n") fails csv.ParseError {
    line: 1,
    kind: :duplicate_column,
  }
}

test "shelves are read as products are, and a blank least is 0" {
  text = "\u{feff}Least,note, SHELF ,space\r\n2,,\"Tea, loose\", 040 \r\n\r\n ,x, Jam ,0"
  shelves = read_shelves(text)
  expect shelves
    == [Shelf { name: "Tea, loose", space: 40, least: 2 }, Shelf { name: "Jam", space: 0 }]
  expect read_products("Width,shelf,{header} 7 ,Jam ,a,1,2,", shelves)
    == [Product { name: "a", demand: 1.0, margin: 2.0, shelf: 1, width: 7 }]
}

fn shelf_refusal(shelves: Str, places: Str) -> Text {
  _ = {
    listed = read_shelves("shelf,space,least\n{shelves}")
    read_products("name,demand,margin,protected,shelf,width\np,1,1,,{places}", listed)
  } catch e {
    return "{e}"
  }

  "accepted"
}

test shelf_refusal {
  "a,1000000000,1000000000", "a,1000000000" => "accepted"
  " ,1,1", "a,1"                            => "line 2: the shelf has no name"
  "a,1,\n\na ,2,", "a,1"                    => "line 4: the shelf a is already listed"
  "a,1,", "A,1"                             => "line 2: there's no shelf called A"
  "a,1,", ",1"                              => `line 2: there's no shelf called ""`
  "", "a,1"                                 => "line 2: there's no shelf called a"
}

test "a space, a least or a width is digits alone, in its range" {
  bad = each("-1", "-0", "+1", "1.0", "1e3", "1_0", "x", "1000000001", "99999999999999999999")
  rule = "to 1000000000, in digits, not "
  expect shelf_refusal("a,{bad},", "a,1")
    .starts_with("line 2: the space must be a whole number from 0 {rule}")
  expect shelf_refusal("a,1,{bad}", "a,1")
    .starts_with("line 2: the least must be a whole number from 0 {rule}")
  expect shelf_refusal("a,1,", "a,{each(bad, "0", "")}")
    .starts_with("line 2: the width must be a whole number from 1 {rule}")
  expect shelf_refusal("a,,1", "a,1").starts_with("line 2: the space must be")
}

test "a missing column about shelves is refused with the header's line" {
  expect read_shelves("") fails InputError.missing_column("shelf", some(1))
  expect read_shelves("\nshelf,space\n") fails InputError.missing_column("least", some(2))
  expect read_products("shelf,{header}", List<Shelf>()) fails InputError.missing_column(
    "width",
    some(1),
  )
}

test "a line break isn't blamed for an earlier mistake, or for a quote that opens no cell" {
  expect product_refusal(" ,1,1,\n\"b\n\",1,1,\n") == "line 2: the product has no name"
  expect read_products("{header}a,1,1\n\"b\n\",1,1,\n") fails csv.ParseError {
    line: 2,
    kind: :wrong_cell_count,
  }

  expect read_products("{header}12\" a,1,1,\n9\" b,1,1,\n") fails csv.ParseError {
    line: 2,
    kind: :bare_quote,
  }

  expect read_products("{header}a,1,1,\"ye") fails csv.ParseError { line: 2, kind: :unclosed_quote }
}
