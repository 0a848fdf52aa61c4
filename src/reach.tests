import ./parser
import ./random_programs
import ./resolver

fn unreached(text: Str) -> List<Text> {
  resolved = resolver.resolve(parser.parse(text))
  unreached_functions(resolved).map(id => resolved.listing.full_name(id))
}

test "functions that only call each other are unreached" {
  text = """
    module m m.c
      function main 1
        entry
        use used 2
        function nested 3
      function used 4
      function ping 5
        use pong 6
        use used 6
      function pong 7
        use ping 8
      variable idle 9
    """
  expect unreached(text) == ["m.main.nested", "m.ping", "m.pong"]
}

test "every candidate of an ambiguous use is reached" {
  text = "module m m.c\n  entry\n  use f 1\n  function f 2\n  function f 3\n  function g 4"
  expect unreached(text) == ["m.g"]
}

test "a module's own code runs if the module is imported, or something in it is reached" {
  text = """
    module app app.py
      import plugin 1
      use configure 2
      function configure 3
      function main 4
        entry
    module plugin plugin.py
      use register 1
      function register 2
    module stray stray.py
      use register 1
      function register 2
    """
  expect unreached(text) == ["stray.register"]
}

test "a type's own code runs when its module does, but its methods don't" {
  text = """
    module m m.py
      entry
      function decorator 1
      type T 2
        use decorator 3
        function method 4
    """
  expect unreached(text) == ["m.T.method"]
}

test "with no entry point, nothing is reached" {
  expect unreached("module m m.c\n  function f 1\n    use f 2") == ["m.f"]
}

// What's before a dot could be anything when the program runs, unless it's a module.
test "no method is unreached if an entry point may call it" (seed: u32) {
  program = random_programs.random_program(seed)
  (before, name) = (each("unknown", "value", "callback", "Heir", "Heir.field"), each("f", "g"))
  caller = """
    module caller caller.src
      entry
      variable value 1
      function callback 2
      type Heir 3
        variable field 4
      use {before}.{name} 5
    """
  resolved = resolver.resolve(parser.parse(program.text + caller))
  for id in unreached_functions(resolved) {
    outer = resolved.listing.container(id) else panic("a function is inside something")
    expect resolved.listing.definitions[id].name != name
      or resolved.listing.definitions[outer].kind is not :type
  }
}

test "going on past a function with a dot doesn't leave it unreached" (seed: u32) {
  text = random_programs.random_program(seed).text
  longer = text.lines().map(line => match line.cut_last(' ') {
    (use, some(number)) if use.trim().starts_with("use ") => "{use}.member {number}"
    else => Text(line)
  })

  expect unreached(longer.join("\n")) == unreached(text)
}

test "the unreached functions are the model's" (seed: u32) {
  program = random_programs.each_program(seed)
  resolved = resolver.resolve(parser.parse(program.text))
  expect unreached_functions(resolved).map(id => program.definitions[Int(id)])
    == program.unreached()
}
