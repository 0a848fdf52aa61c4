import ./parser

const program = """
  module cart cart.py
    function subtotal 1
      variable total 2
    function total_tax 3
    type Cart 4
      function Total 5
    function café 6
  """

fn find(typed: Str) -> List<Text> {
  listing = parser.parse(program)
  Search.new(listing).find(typed).map(id => listing.full_name(id))
}

test "a whole name comes first, then a start, then any part, and functions before variables" {
  expect find("total")
    == ["cart.Cart.Total", "cart.subtotal.total", "cart.total_tax", "cart.subtotal"]
}

test "a name is matched without the names around it, unless a dot is typed" {
  expect find("cart") == ["cart", "cart.Cart"]
  expect find("cart.total") == ["cart.Cart.Total", "cart.total_tax"]
}

test "capitals, accents and spaces around the text don't matter" {
  expect find(" CAFE ") == ["cart.café"]
}

test "nothing typed finds everything, and letters out of place find nothing" {
  expect find("").size == 7
  expect find("ttl").is_empty()
}
