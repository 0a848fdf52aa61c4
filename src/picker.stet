// A list of definitions to choose from. The source beside it shows the selected one.
import ./listing { DefinitionId, Location }
import ./project { Project }

pub type Purpose = find

pub data Choice { definition: DefinitionId, location: Location }

pub data Picker { purpose: Purpose, choices: List<Choice>, selected: Size = 0, query: Text = "" }

pub fn Picker.find(project: Project, query: Str) -> Picker {
  Picker { purpose: :find, choices: choices_of(project, project.search.find(query)), query }
}

fn choices_of(project: Project, ids: [DefinitionId]) -> List<Choice> {
  ids.map(id => Choice { definition: id, location: project.definition(id).location })
}

pub fn Picker.choice(self) -> read Choice? { @choices.get(@selected) }
