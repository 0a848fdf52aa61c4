import ./listing { FileId }
import ./project { without_sources }
import ./random_programs

test "a line offers all that its names may mean, but for what's open there" (seed: u32, pick: u8) {
  program = random_programs.each_program(seed)
  if program.definitions.is_empty() { return }

  project = without_sources(program.text)
  root = pick % program.definitions.size
  var here = Place.new(project, DefinitionId(root), is_hiding: false)
  names = program.names().filter(each => {
    each.line.statement is not :define(_, _) or each.candidates != [program.definitions[root]]
  })

  for file: FileId, _ in project.listing().files {
    for line in 1..=project.line_count(file) {
      here.cursor = Location { file, line }
      offered = Picker.line(project, here).choices.map(choice => {
        meaning =
          program.meaning(Int(choice.definition), project.definition(choice.definition).name)
        marks = choice.marks
        (meaning, Int(marks.ambiguity?.count else 1), Text(marks.basis.name), marks.is_implicit)
      })

      location = project.listing().file_and_line(here.cursor)
      expected = names.filter(each => each.line.location == location).flat_map(each => {
        each.candidates.map(
          meaning => (meaning, each.candidates.size, each.basis(meaning), each.is_implicit)
        )
      })

      expect Set.of(offered) == Set.of(expected)
    }
  }
}
