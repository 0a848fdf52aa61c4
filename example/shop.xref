# A listing of the Python files in this folder. README.md describes the format.

module checkout checkout.py
  import prices 2
  import Cart from cart 3
  function main 6
    entry
    variable cart of Cart 7
    use Cart 7
    use cart.add 8
    use cart.add 9
    use print_bill 10
  function print_bill 13
    variable cart of Cart 13
    function label 14
      use prices.label 15
    scope
      variable item 17
      use print 18
      use item 18
      use label 18
      use prices.price 18
    use print 19
    use label 19
    use cart.total 19
  function label 22
  use main 27

module cart cart.py
  import price from prices as unit_price 2
  import * from tax 3
  type Cart 6
    dotted
    function __init__ 7
      implicit
    function add 10
    function subtotal 13
      use sum 14
      use unit_price 14
    function total 16
      variable self of Cart 16
      variable cents 17
      use self.subtotal 17
      use cents 18
      use rate 18
    function split 20
      variable self of Cart 20
      use share 21
      use self.total 21
  function share 24
  type GiftCart 28
    dotted
    extends Cart 28
    function add 29
      use Cart.add 30
      use Cart.add 31

module prices prices.py
  import floor from math 2
  variable SINGLES 4
  variable BUNDLES 5
  function price 8
    use BUNDLES 9
    use bundle_price 10
    use SINGLES 11
  function bundle_price 14
    use sum 15
    use price 15
    use BUNDLES 15
    use floor 16
  function label 19

module tax tax.py
  import os 2
  use os.environ 4
  function rate 5
  function rate 8
