// The state of a session, and what the user can do to it. It knows nothing about the screen.
import ./listing { DefinitionId }
import ./picker { Picker }
import ./place { Place }
import ./project { Project }
import ./trail { Trail }
import ./tree { Node }

pub data Explorer {
  trail: Trail<Place>? = none,  // It begins when the first name is opened.
  picker: Picker?,              // It covers the place while it's open, and leaves that as it is.
  is_asking_help: Bool = false,
  is_hiding: Bool = false,  // Each stop takes this setting when the user arrives there.
  notice: Text? = none,     // Why the last key did nothing.
}

pub fn Explorer.new(project: Project) -> Explorer { Explorer { picker: Picker.find(project, "") } }

// Whether a jump to `id` has led from the earlier state to this one. The place that was left is
// recorded just as it was, with its cursor and its unfolded rows.
spec fn Explorer.has_jumped(self, earlier: Explorer, project: Project, id: DefinitionId) -> Bool {
  after = @trail else return false
  behind = if earlier.trail is some(before) { before.behind + [before.here] } else { [] }
  after.here.opens(project, id)
    and after.here.callees.tree.is_hiding == earlier.is_hiding
    and identical(after.behind, behind)
    and after.ahead.is_empty()
    and @picker is none
}

// Whether the position on the trail is now `stop`, and the only other change to it is that this
// stop has taken the setting for hiding.
spec fn Explorer.has_moved(self, before: Trail<Place>, stop: Int) -> Bool {
  after = @trail else return false
  left = before.stops().get(stop) else return false
  after.behind.size == stop
    and after.here.resumes(left, @is_hiding)
    and identical(after.behind + [left] + after.ahead.reversed(), before.stops())
}

fn Explorer.jump(edit self, project: Project, id: DefinitionId) {
  claim @has_jumped(old self, project, id)

  var opened = Place.new(project, id, @is_hiding)
  if edit @trail is some(trail) {
    // Someone who's following callees, or reading the source, carries on doing that.
    if @picker?.purpose is none | some(:line(_)) {
      (opened.active, opened.is_in_source) = (trail.here.active, trail.here.is_in_source)
    }

    trail.jump(opened)
  } else {
    @trail = Trail.new(opened)
  }

  @picker = none
}

// Every move along the trail comes through here, so that the stop takes the setting for hiding.
fn Explorer.return_to(edit self, project: Project, stop: Size) {
  claim old @trail is some(before) and @has_moved(before, stop)

  edit trail = @trail else panic("a stop is on the trail")
  trail.go_to(stop)
  trail.here.set_hiding_keeping_source(project, @is_hiding)
}

// Acts on the picker's selection.
pub fn Explorer.choose(edit self, project: Project) {
  claim if old @picker is some(list) and list.choices.get(list.selected) is some(chosen) {
    if list.purpose is :trail and old @trail is some(before) {
      @has_moved(before, list.selected) and @picker is none
    } else {
      @has_jumped(old self, project, chosen.definition)
    }
  } else {
    identical(self, old self)
  }

  picker = @picker else return
  choice = picker.choice() else return
  if picker.purpose is :trail and @trail is not none {
    @return_to(project, picker.selected)
    @picker = none
  } else {
    @jump(project, choice.definition)
  }
}

// Follows the selected row, or the cursor's line if the keys go to the source.
pub fn Explorer.open_selected(edit self, project: Project) {
  // In an outline, it jumps to the selected row's definition, unless that row is the root.
  claim if old @trail is some(before) and not before.here.is_in_source {
    row = before.here.selected_node()
    if row.parent is not none and row.definition is some(id) {
      @has_jumped(old self, project, id)
    } else {
      identical(@trail, old @trail)
    }
  }

  // In the source, it jumps only if there's one choice, and lists them all if there are more.
  claim if old @trail is some(before) and before.here.is_in_source {
    links = Picker.line(project, before.here)
    if links.choices is [only] {
      @has_jumped(old self, project, only.definition)
    } else {
      identical(@trail, old @trail) and (links.choices.is_empty() or @picker == links)
    }
  }

  trail = @trail else return
  if trail.here.is_in_source {
    @open_line(project, Picker.line(project, trail.here))
  } else {
    @open_row(project, trail.here.selected_node())
  }
}

fn Explorer.open_line(edit self, project: Project, take links: Picker) {
  match links.choices {
    [] => @notice = "Nothing on this line leads anywhere else."
    [only] => @jump(project, only.definition)
    else => @picker = links
  }
}

fn Explorer.open_row(edit self, project: Project, node: Node) {
  if node.parent is none {
    @notice = "This is open already."
  } else if node.definition is some(id) {
    @jump(project, id)
  } else {
    @notice = "No scope around this use has its name."
  }
}

pub fn Explorer.go_back(edit self, project: Project) {
  claim if old @trail is some(before) and before.behind.last() is some(left) {
    @trail is some(after)
      and after.here.resumes(left, @is_hiding)
      and @has_moved(before, before.behind.size - 1)
  } else {
    identical(@trail, old @trail)
  }

  if @trail is some(trail) and not trail.behind.is_empty() {
    @return_to(project, trail.behind.size - 1)
  } else {
    @notice = "This is the start of the trail."
  }
}

pub fn Explorer.go_forward(edit self, project: Project) {
  claim if old @trail is some(before) and not before.ahead.is_empty() {
    @has_moved(before, before.behind.size + 1)
  } else {
    identical(@trail, old @trail)
  }

  if @trail is some(trail) and not trail.ahead.is_empty() {
    @return_to(project, trail.behind.size + 1)
  } else {
    @notice = "This is the end of the trail."
  }
}

pub fn Explorer.toggle_hiding(edit self, project: Project) {
  edit trail = @trail else return
  @is_hiding = not @is_hiding
  trail.here.set_hiding_moving_source(project, @is_hiding)
}

pub fn Explorer.list_trail(edit self) {
  if @trail is some(trail) {
    @picker = Picker.trail(trail)
  } else {
    @notice = "There's no trail until you open a name."
  }
}

pub fn Explorer.list_unreached(edit self, project: Project) {
  @picker = Picker.unreached(project, @trail.map(trail => trail.here.root()))
}
