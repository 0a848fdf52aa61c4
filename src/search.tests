import ./parser

const program = """
  module cart cart.py
    function subtotal 1
      variable total 2
    function total_tax 3
    type Cart 4
      function Total 5
    function café 6
  """

fn find(typed: Str) -> List<Text> {
  listing = parser.parse(program)
  Search.new(listing).find(typed).map(id => listing.full_name(id))
}

test "a whole name comes first, then a start, then any part, and functions before variables" {
  expect find("total")
    == ["cart.Cart.Total", "cart.subtotal.total", "cart.total_tax", "cart.subtotal"]
}

test "a name is matched without the names around it, unless a dot is typed" {
  expect find("cart") == ["cart", "cart.Cart"]
  expect find("cart.total") == ["cart.Cart.Total", "cart.total_tax"]
}

test "capitals, accents and spaces around the text don't matter" {
  expect find(" CAFE ") == ["cart.café"]
}

test "nothing typed finds everything, and letters out of place find nothing" {
  expect find("").size == 7
  expect find("ttl").is_empty()
}

test "with a dot, a start is at the beginning of any name in the path" {
  listing = parser.parse("""
    module minicart m.src
      function add 1
    module cart m.src
      variable address 2
      function add_all 3
    module shop m.src
      type Cart 4
        function add 5
    """)
  (typed, lines) = each(("cart.ad", "3 5 2 1"), ("cart.add", "5 3 2 1"), ("art.ad", "1 3 5 2"))
  found = Search.new(listing).find(typed)
  expect found.map(id => "{listing.definitions[id].location.line}").join(" ") == lines
}
