import random
import ./parser

const program = """
  module cart cart.py
    function subtotal 1
      variable total 2
    function total_tax 3
    type Cart 4
      function Total 5
    function café 6
  """

fn find(typed: Str) -> List<Text> {
  listing = parser.parse(program)
  Search.new(listing).find(typed).map(id => listing.full_name(id))
}

test "a whole name comes first, then a start, then any part, and functions before variables" {
  expect find("total")
    == ["cart.Cart.Total", "cart.subtotal.total", "cart.total_tax", "cart.subtotal"]
}

test "a name is matched without the names around it, unless a dot is typed" {
  expect find("cart") == ["cart", "cart.Cart"]
  expect find("cart.total") == ["cart.Cart.Total", "cart.total_tax"]
}

test "capitals, accents and spaces around the text don't matter" {
  expect find(" CAFE ") == ["cart.café"]
}

test "nothing typed finds everything, and letters out of place find nothing" {
  expect find("").size == 7
  expect find("ttl").is_empty()
}

test "with a dot, a start is at the beginning of any name in the path" {
  listing = parser.parse("""
    module minicart m.src
      function add 1
    module cart m.src
      variable address 2
      function add_all 3
    module shop m.src
      type Cart 4
        function add 5
    """)
  (typed, lines) = each(("cart.ad", "3 5 2 1"), ("cart.add", "5 3 2 1"), ("art.ad", "1 3 5 2"))
  found = Search.new(listing).find(typed)
  expect found.map(id => "{listing.definitions[id].location.line}").join(" ") == lines
}

fn random_name(edit rng: random.Rng) -> Text {
  List.filled_by(1 + rng.below(2), _ => ["a", "b"][rng.below(2)]).join("")
}

// Returns 0 for a whole match, 1 for a start and 2 for any other part, by comparing name by name.
fn rank(path: [Str], typed: [Str]) -> Int? {
  last = typed.size - 1
  stretches = if last == 0 {
    List.filled(1, path.last_items(1))
  } else {
    List.filled_by(max(path.size - last, 0), at => path[at..at + typed.size])
  }

  if path.last_items(typed.size) == typed { return 0 }
  if stretches.any(
    names => names[..last] == typed[..last] and names[last].starts_with(typed[last])
  ) {
    return 1
  }

  if stretches.any(names => names.join(".").contains(typed.join("."))) { 2 } else { none }
}

test "whatever is typed, whole names come first, then starts, then other parts" (seed: u32) {
  var rng = random.new(seed), text = "", depth = 0
  for _ in 0..20 {
    (kind, name) = (["function", "type"][rng.below(2)], random_name(edit rng))
    text.add(
      if depth == 0 { "module {name} m.c\n" } else { "{" ".repeat(depth)}{kind} {name} 1\n" }
    )
    depth = rng.below(depth + 2)
  }

  listing = parser.parse(text)
  search = Search.new(listing)
  for _ in 0..20 {
    typed = List.filled_by(1 + rng.below(5), _ => ["a", "b", "."][rng.below(3)]).join("")
    ranked = search.find("").filter_map(id => {
      (try rank(listing.full_name(id).split('.').list(), typed.split('.').list()), id)
    })

    expect search.find(typed) == ranked.sorted_by(each => each.0).map(each => each.1)
  }
}
