import ./model
import ./parser

test "each line has the names that the model gives it, with every candidate" (seed: u32) {
  program = model.each_program(seed)
  project = Project.new(parser.parse(program.text), _ => :lines([]))
  var found = Set<(Text, Text, List<Text>)>()
  for file: FileId, _ in project.listing().files {
    for line in 1..=project.line_count(file) {
      at = Location { file, line }
      for name in project.names_on(at) {
        meanings = project.candidates(name.meaning)
          .map(id => program.meaning(Int(id), project.definition(id).name))
        found.add((project.listing().file_and_line(at), name.text, meanings.sorted()))
      }
    }
  }

  expected = program.names().map(each => (each.line.location, each.name, each.candidates))
  expect found == Set.of(expected)
}
