// The state of a session, and what the user can do to it. It knows nothing about the screen.
import ./picker { Picker }
import ./place { Place }
import ./project { Project }

// A picker covers the place while it's open, and leaves it as it is.
pub data Explorer { place: Place? = none, picker: Picker? }

pub fn Explorer.new(project: Project) -> Explorer { Explorer { picker: Picker.find(project, "") } }

// Acts on the picker's selection.
pub fn Explorer.choose(edit self, project: Project) {
  picker = @picker else return
  choice = picker.choice() else return
  @place = Place.new(project, choice.definition)
  @picker = none
}
