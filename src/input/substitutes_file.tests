import math
import random
import ../convert { row_of }
import ./products_file { header, read_products }

fn with_pairs(pairs: Str) -> Chances {
  products = read_products("{header}a,1,1,\nb,1,1,\nc,1,1,\nd,1,1,\n")
  read_substitutes("from,to,chance\n{pairs}", products)
}

test "shoppers who try no other product leave" {
  table = with_pairs("a,c,0.25\nb,a,1\na,b,0.5\n")
  expect row_of(table, 0, 5) == [0.0, 0.5, 0.25, 0.0, 0.25]
  expect List.filled_by(4, product => row_of(table, product, 5)[4]) == [0.25, 1e-100, 1.0, 1.0]
}

test "only the least share leaves if the chances add up to 1, apart from rounding" {
  short = row_of(with_pairs("a,b,0.01\na,c,0.29\na,d,0.7"), 0, 5)
  expect math.exact_sum(short[..4]) < 1.0 and short[4] == 1e-100
  expect row_of(with_pairs("a,b,0.1666667\na,c,0.1666667\na,d,0.6666667"), 0, 5)[4] == 1e-100
}

fn pair_refusal(pairs: Str) -> Text {
  _ = with_pairs(pairs) catch e { return "{e}" }
  "accepted"
}

test pair_refusal {
  ""                        => "accepted"
  "x,a,0.5"                 => "line 2: there's no product called x"
  "a,B,0.5"                 => "line 2: there's no product called B"
  "a,a,0.5"                 => "line 2: the product a can't be its own substitute"
  "a,b,0\nb,a,0.1\na,b,0.2" => "line 4: the chance from a to b is already listed"
  "a,b,50"                  => "line 2: the chance must be a number from 0 to 1, not 50"
  "a,b,-0.1"                => "line 2: the chance must be a number from 0 to 1, not -0.1"
  "a,b,0.6\na,c,0.41"       => "the chances from a add up to 1.01, which is over 1"
  "c,a,0.6\nc,d,0.6"        => "the chances from c add up to 1.2, which is over 1"
  "a,b,0.5\na,c,0.5000009"  => "accepted"
  "a,b,0.5\na,c,0.500001"   => "accepted"
  "a,b,0.5\na,c,0.5000011"  => "the chances from a add up to 1.0000011, which is over 1"
}

type Substitutes = Int where 2 <= it <= 12
type Places = Int where 6 <= it <= 14

// Cuts a total into chances. It's in units of their last place, so they add up to it on paper.
fn chances_adding_up_to(total: Int, places: Places, count: Substitutes, seed: Int) -> List<Text> {
  var rng = random.new(seed)
  one = 10.pow(places)
  cuts = List.filled_by(count - 1, _ => rng.between(max(total - one, 0), min(total, one))).sorted()
  edges = [0] + cuts + [total]
  List.filled_by(count, at => "{edges[at + 1] - edges[at]}e-{places}")
}

test "a total is judged as it's written, however its decimals round to floats" (
  places: Places,
  count: Substitutes,
  seed: Int,
) {
  one = 10.pow(places)
  limit = one + one / 1_000_000
  products = List.filled_by(count + 1, at => Product { name: "p{at}", demand: 1.0, margin: 1.0 })
  for total in [one - 1, one, one + 1, limit - 1, limit, limit + 1] {
    var text = "from,to,chance\n"
    for to, chance in chances_adding_up_to(total, places, count, seed) {
      text.add("p{count},p{to},{chance}\n")
    }

    if total > limit {
      expect read_substitutes(text, products) fails InputError.chances_over_one(_, _)
    } else {
      leaving = row_of(read_substitutes(text, products), count, count + 2)[count + 1]
      expect (leaving > 1e-100) == (total < one)
    }
  }
}
