// A list of definitions to choose from. The source beside it shows the selected one.
import ./listing { DefinitionId, Location }
import ./place { Place }
import ./project { Project }
import ./trail { Trail }

pub type Purpose = find | trail

pub data Choice { definition: DefinitionId, location: Location }

pub data Picker { purpose: Purpose, choices: List<Choice>, selected: Size = 0, query: Text = "" }

pub fn Picker.find(project: Project, query: Str) -> Picker {
  Picker { purpose: :find, choices: choices_of(project, project.search.find(query)), query }
}

// Lists every stop, with the line where it was left.
pub fn Picker.trail(trail: Trail<Place>) -> Picker {
  choices = List.filled_by(trail.size(), at => {
    Choice { definition: trail.stop(at).root(), location: trail.stop(at).cursor }
  })

  Picker { purpose: :trail, choices, selected: trail.behind.size }
}

fn choices_of(project: Project, ids: [DefinitionId]) -> List<Choice> {
  ids.map(id => Choice { definition: id, location: project.definition(id).location })
}

pub fn Picker.choice(self) -> read Choice? { @choices.get(@selected) }
