// The state of a session, and what the user can do to it. It knows nothing about the screen.
import ./picker { Picker }
import ./project { Project }

pub data Explorer { picker: Picker? }

pub fn Explorer.new(project: Project) -> Explorer { Explorer { picker: Picker.find(project, "") } }
