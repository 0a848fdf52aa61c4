// A list of definitions to choose from. The source beside it shows the selected one.
import ./listing { DefinitionId, Location }
import ./marks { Marks }
import ./place { Place }
import ./project { Project }
import ./trail { Trail }

pub type Purpose = find | trail | unreached | line(Location)

pub data Choice { definition: DefinitionId, location: Location, marks: Marks = Marks {} }

pub data Picker { purpose: Purpose, choices: List<Choice>, selected: Size = 0, query: Text = "" }

pub fn Picker.find(project: Project, query: Str) -> Picker {
  Picker { purpose: :find, choices: choices_of(project, project.search.find(query)), query }
}

// It starts at `current` if that's in the list, so that the user can work through them in turn.
pub fn Picker.unreached(project: Project, current: DefinitionId?) -> Picker {
  claim result.choices.size == project.unreached.size
  claim every at, id in project.unreached { result.choices[at].definition == id }

  selected = project.unreached.find_where(id => id == current) else 0
  Picker { purpose: :unreached, choices: choices_of(project, project.unreached), selected }
}

// Lists every stop, with the line where it was left.
pub fn Picker.trail(trail: Trail<Place>) -> Picker {
  claim result.purpose is :trail and result.selected == trail.behind.size
  claim result.choices.size == trail.stops().size
  claim every at, stop in trail.stops() {
    result.choices[at].definition == stop.root() and result.choices[at].location == stop.cursor
  }

  choices = List.filled_by(trail.size(), at => {
    Choice { definition: trail.stop(at).root(), location: trail.stop(at).cursor }
  })

  Picker { purpose: :trail, choices, selected: trail.behind.size }
}

// Lists all that the names on the cursor's line may mean, but for the definition that's open
// there already.
pub fn Picker.line(project: Project, here: Place) -> Picker {
  var choices = Set<Choice>()
  for name in project.names_on(here.cursor).names {
    if name.is_definition and name.meaning.found == [here.root()] { continue }

    candidates = project.candidates(name.meaning)
    for at, id in candidates {
      marks = Marks.new(project.resolved, name.meaning, name.is_implicit, candidates, at)
      choices.add(Choice { definition: id, location: project.definition(id).location, marks })
    }
  }

  Picker { purpose: :line(here.cursor), choices: choices.keys() }
}

fn choices_of(project: Project, ids: [DefinitionId]) -> List<Choice> {
  claim result.size == ids.size and every at, id in ids { result[at].definition == id }

  listing = project.listing()
  ids.map(id => Choice { definition: id, location: listing.definitions[id].location })
}

pub fn Picker.choice(self) -> read Choice? { @choices.get(@selected) }
