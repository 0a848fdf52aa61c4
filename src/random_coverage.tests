// Checks that the random programs are worth comparing with the model.
import ./model { World }
import ./random_programs { modules, random_nesting, random_program, random_types }

test "the random programs have the cases that are easy to get wrong" {
  var seen = Set<Text>()
  for seed in 0..100 {
    program = random_program(u32(seed))
    for use in program.uses() {
      if not use.candidates.any(meaning => program.definitions.has(meaning)) { continue }

      if use.candidates.size > 1 { seen.add("an ambiguous use") }
      if use.guesses.size == use.candidates.size { seen.add("only guesses") }
      if 0 < use.guesses.size < use.candidates.size { seen.add("some guesses") }
      if use.line.statement != :use(use.name) and not use.guesses.is_empty() {
        seen.add("a guess before a dot")
      }

      if use.name.count(".") == 2 { seen.add("two dots") }
      if modules.has(use.name.cut('.').0) { seen.add("an import with no as") }
      for line in program.lines {
        if line.statement is :use(_) and line != use.line and line.location == use.line.location {
          seen.add("two uses on a line")
        }

        if line.statement == :define("function", use.name) and program.is_dotted(line.scope) {
          if use.line.scope == line.scope { seen.add("a dotted type's own use") }
          if use.line.scope.starts_with("{line.scope}/") { seen.add("a use inside a dotted type") }
        }

        // These files are one module's if they begin alike.
        (file, other) = (use.line.location.cut(':').0, line.location.cut(':').0)
        if use.candidates.has(line.defined()) and file != other and file[0] == other[0] {
          seen.add("a module's other file")
        }
      }
    }
  }

  expect seen.keys().sorted() == [
    "a dotted type's own use",
    "a guess before a dot",
    "a module's other file",
    "a use inside a dotted type",
    "an ambiguous use",
    "an import with no as",
    "only guesses",
    "some guesses",
    "two dots",
    "two uses on a line",
  ]
}

test "the random types have the cases that are easy to get wrong" {
  var seen = Set<Text>()
  for seed in 0..100 {
    program = random_types(u32(seed))
    parents = program.type_world().parents
    if parents.any(((a, b)) => a != b and parents.has((b, a))) { seen.add("a circle") }
    for use in program.uses() {
      if use.is_implicit { seen.add("an implicit use") }
      if use.overrides.is_empty() { continue }

      seen.add("overrides after {use.name.count(".")} dots")
      if use.overrides.size == use.candidates.size { seen.add("only overrides") }
      if not use.guesses.is_empty() { seen.add("overrides and guesses") }
      if use.overrides.any(meaning => program.kind(meaning) == "type") {
        seen.add("a type as an override")
      }
    }
  }

  expect seen.keys().sorted() == [
    "a circle",
    "a type as an override",
    "an implicit use",
    "only overrides",
    "overrides after 0 dots",
    "overrides after 1 dots",
    "overrides after 2 dots",
    "overrides and guesses",
  ]
}

test "the random nested types have the cases that are easy to get wrong" {
  var seen = Set<Text>()
  for seed in 0..40 {
    program = random_nesting(u32(seed))
    world = program.type_world()
    plain = World { facts: world.facts }
    lines = program.lines.filter(line => line.statement is :extends(_))
    needs = program.needs(world, lines)
    for line in lines {
      (before, after) = (program.parents_from(plain, line), program.parents_from(world, line))
      if world.given_up.has(line) {
        seen.add("one that its own answer would change")
      } else if needs[line].has(line) and not after.is_empty() {
        seen.add("one that's found in a circle")
      } else if not after.has_all(before) {
        seen.add("a hidden type")
      } else if after != before {
        seen.add("an inherited type")
      }
    }
  }

  expect seen.keys().sorted() == [
    "a hidden type",
    "an inherited type",
    "one that its own answer would change",
    "one that's found in a circle",
  ]
}
