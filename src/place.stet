// One stop on the trail: a definition that's open, and all that the screen shows of it.
import ./calls { Direction }
import ./cursor { Motion }
import ./listing { DefinitionId, Location }
import ./project { Project }
import ./tree { Node, Tree }

pub data Outline { tree: Tree, selected_row: Size = 0 }

// One of the two outlines is active. The keys go to it, or else to the source.
pub data Place {
  callers: Outline,
  callees: Outline,
  active: Direction = :callers,
  is_in_source: Bool = false,
  cursor: Location,
  first_column: Size = 0,  // How far the source is scrolled sideways.
}

pub fn Place.new(project: Project, root: DefinitionId, is_hiding: Bool) -> Place {
  claim result.opens(project, root) and result.callees.tree.is_hiding == is_hiding

  var callees = Tree.new(project, root, :callees)
  if is_hiding { callees.set_hiding(project, true) }
  Place {
    callers: Outline { tree: Tree.new(project, root, :callers) },
    callees: Outline { tree: callees },
    cursor: project.definition(root).location,
  }
}

// Whether both outlines are of this definition, and the cursor is on its line.
pub spec fn Place.opens(self, project: Project, id: DefinitionId) -> Bool {
  @callers.tree.root == id
    and @callers.tree.direction is :callers
    and @callees.tree.root == id
    and @callees.tree.direction is :callees
    and project.listing().definitions.get(Int(id))?.location == @cursor
}

// Whether this is the `earlier` place, with its callees hidden or shown as `is_hiding` says. Only
// which of them show and which is selected can differ, and only if that setting does.
pub spec fn Place.resumes(self, earlier: Place, is_hiding: Bool) -> Bool {
  if earlier.callees.tree.is_hiding == is_hiding { return identical(self, earlier) }

  identical(self, Place { ..earlier, callees: @callees })
    and @callees.tree.differs_only_in_hiding(earlier.callees.tree)
    and @callees.tree.is_hiding == is_hiding
}

pub fn Place.root(self) -> DefinitionId { @callers.tree.root }

pub fn Place.outline(self, direction: Direction) -> edit Outline {
  match direction {
    :callers => @callers
    :callees => @callees
  }
}

fn Outline.selected(self) -> Size { @tree.rows[@selected_row] }

pub fn Place.selected_node(self) -> read Node {
  outline = @outline(@active)
  outline.tree.nodes[outline.selected()]
}

// A row stands for a use or an import, apart from the root's.
pub fn location_of(project: Project, tree: Tree, node: Node) -> Location {
  if node.origin is some(origin) {
    origin.location(project.listing())
  } else {
    project.definition(tree.root).location
  }
}

// Selects a row of the active outline, and shows its line in the source.
fn Place.select(edit self, project: Project, row: Size) {
  @outline(@active).selected_row = row
  @cursor = location_of(project, @outline(@active).tree, @selected_node())
  @first_column = 0
}

pub fn Place.activate(edit self, project: Project, direction: Direction) {
  (@active, @is_in_source) = (direction, false)
  @select(project, @outline(direction).selected_row)
}

pub fn Place.move_in_outline(edit self, project: Project, motion: Motion) {
  outline = @outline(@active)
  @select(project, cursor.moved(outline.selected_row, outline.tree.rows.size, motion))
}

pub fn Place.move_in_source(edit self, project: Project, motion: Motion) {
  count = project.line_count(@cursor.file)
  @cursor.line = cursor.moved(@cursor.line - 1, count, motion) + 1
}

// Unfolds the selected row, or steps into it if it's unfolded already and a row shows under it.
pub fn Place.unfold(edit self, project: Project) {
  is_unfolded = @selected_node().is_unfolded
  edit outline = @outline(@active)
  if not is_unfolded { return outline.tree.unfold(project, outline.selected()) }

  next = outline.tree.rows.get(outline.selected_row + 1) else return
  if outline.tree.nodes[next].parent == outline.selected() { @move_in_outline(project, :by(1)) }
}

pub fn Place.unfold_all(edit self, project: Project) {
  edit outline = @outline(@active)
  outline.tree.unfold_all(project, outline.selected())
}

// Folds the selected row, or steps out to its parent if it's folded already.
pub fn Place.fold(edit self, project: Project) {
  node = @selected_node()
  edit outline = @outline(@active)
  if node.is_unfolded { return outline.tree.fold(project, outline.selected()) }

  parent = node.parent else return
  @select(project, outline.tree.rows.find(parent) else panic("a row's parent shows too"))
}

// Hides or shows the callees that leave the listing. If that hides the selected row, the nearest
// one above it is selected. The source stays where it is.
pub fn Place.set_hiding_keeping_source(edit self, project: Project, is_hiding: Bool) {
  claim @resumes(old self, is_hiding)

  edit tree = @callees.tree
  if tree.is_hiding == is_hiding { return }

  kept = tree.rows[..@callees.selected_row + 1].last_where(
    at => not tree.nodes[at].leaves_listing(project)
  ) else panic("the top row shows")
  tree.set_hiding(project, is_hiding)
  @callees.selected_row = tree.rows.find(kept) else panic("a row that isn't hidden shows")
}

// The same, but if the selection has to move and the keys are in the callees, the source follows.
pub fn Place.set_hiding_moving_source(edit self, project: Project, is_hiding: Bool) {
  was_selected = @callees.selected()
  @set_hiding_keeping_source(project, is_hiding)
  if @callees.selected() != was_selected and @active is :callees and not @is_in_source {
    @select(project, @callees.selected_row)
  }
}
