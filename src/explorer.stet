// The state of a session, and what the user can do to it. It knows nothing about the screen.
import ./listing { DefinitionId }
import ./picker { Picker }
import ./place { Place }
import ./project { Project }
import ./trail { Trail }
import ./tree { Node }

pub data Explorer {
  trail: Trail<Place>? = none,  // It begins when the first name is opened.
  picker: Picker?,              // It covers the place while it's open, and leaves that as it is.
  is_asking_help: Bool = false,
  notice: Text? = none,  // Why the last key did nothing.
}

pub fn Explorer.new(project: Project) -> Explorer { Explorer { picker: Picker.find(project, "") } }

fn Explorer.jump(edit self, project: Project, id: DefinitionId) {
  // The place that's left is recorded just as it is, with its cursor and its unfolded rows.
  claim if old @trail is some(before) {
    @trail is some(after) and identical(after.behind, before.behind + [before.here])
  }

  var opened = Place.new(project, id)
  if edit @trail is some(trail) {
    // Someone who's following callees, or reading the source, carries on doing that.
    if @picker?.purpose is none | some(:line(_)) {
      (opened.active, opened.is_in_source) = (trail.here.active, trail.here.is_in_source)
    }

    trail.jump(opened)
  } else {
    @trail = Trail.new(opened)
  }

  @picker = none
}

// Acts on the picker's selection.
pub fn Explorer.choose(edit self, project: Project) {
  picker = @picker else return
  choice = picker.choice() else return
  if picker.purpose is :trail and edit @trail is some(trail) {
    trail.go_to(picker.selected)
    @picker = none
  } else {
    @jump(project, choice.definition)
  }
}

// Follows the selected row, or the cursor's line if the keys go to the source.
pub fn Explorer.open_selected(edit self, project: Project) {
  trail = @trail else return
  if trail.here.is_in_source {
    @open_line(project, Picker.line(project, trail.here))
  } else {
    @open_row(project, trail.here.selected_node())
  }
}

fn Explorer.open_line(edit self, project: Project, take links: Picker) {
  match links.choices {
    [] => @notice = "Nothing on this line leads anywhere else."
    [only] => @jump(project, only.definition)
    else => @picker = links
  }
}

fn Explorer.open_row(edit self, project: Project, node: Node) {
  if node.parent is none {
    @notice = "This is open already."
  } else if node.definition is some(id) {
    @jump(project, id)
  } else {
    @notice = "No scope around this use has its name."
  }
}

pub fn Explorer.go_back(edit self) {
  claim if old @trail is some(before) and before.behind.last() is some(left) {
    @trail is some(after) and identical(after.here, left)
  }

  if edit @trail is some(trail) and trail.go_back() { return }
  @notice = "This is the start of the trail."
}

pub fn Explorer.go_forward(edit self) {
  if edit @trail is some(trail) and trail.go_forward() { return }
  @notice = "This is the end of the trail."
}

pub fn Explorer.list_trail(edit self) {
  if @trail is some(trail) {
    @picker = Picker.trail(trail)
  } else {
    @notice = "There's no trail until you open a name."
  }
}

pub fn Explorer.list_unreached(edit self, project: Project) {
  @picker = Picker.unreached(project, @trail.map(trail => trail.here.root()))
}
