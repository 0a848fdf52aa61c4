// The callers or callees of one definition, unfolded as far as the user has asked.
import ./calls { Direction, Link, Origin }
import ./listing { DefinitionId }
import ./project { Project }

part proofs/tree

// The root has no parent and no origin. Any other node stands for one of its parent's links.
pub data Node {
  definition: DefinitionId?,
  origin: Origin? = none,
  parent: Size? = none,
  depth: Size = 0,

  // Where its children are in `nodes`. They're made when it's first unfolded, and then kept.
  children: Span? = none,
  is_unfolded: Bool = false,
}

pub fn Node.is_import(self) -> Bool { @origin is some(:import(_)) }
fn Node.is_folded_guess(self) -> Bool { @origin is some(:use(_, :guess)) and not @is_unfolded }

// Whether this is an external, or stands for a name that wasn't found.
spec fn is_outside(project: Project, definition: DefinitionId?) -> Bool {
  id = definition else return true
  project.listing().definitions.get(Int(id))?.kind is some(:external)
}

// Whether this is a call to an external, or to a name that wasn't found. The root isn't a call.
pub fn Node.leaves_listing(self, project: Project) -> Bool {
  claim result == (@parent is not none and is_outside(project, @definition))

  if @parent is none { return false }

  id = @definition else return true
  project.definition(id).kind is :external
}

pub data Span { start: Size, end: Size }

pub type Tree {
  pub readonly root: DefinitionId,
  pub readonly direction: Direction,
  pub readonly nodes: List<Node>,
  pub readonly rows: List<Size>,  // The nodes that show, from the top down.

  // Whether the calls that leave the listing are left out of `rows`, and how many rows that takes
  // away. Such a call has no callees, so no row loses its parent.
  pub readonly is_hiding: Bool = false,
  pub readonly hidden_count: Size = 0,

  // The definitions of the nodes that have children. Only these can close a recursion, so unfolding
  // a long chain doesn't have to climb it at every step.
  opened: Set<DefinitionId?> = Set(),
}
  claim every at, node in @nodes {
    if node.parent is some(parent) { parent < at and @opened.has(@nodes[parent].definition) }
  }
  claim has_children_in_place(@nodes)
  claim @direction is :callees or not @is_hiding  // No caller is ever hidden.

// Whether each node's children come after it, and have it as their parent.
spec fn has_children_in_place(nodes: [Node]) -> Bool {
  every at, node in nodes {
    if node.children is some(span) {
      at < span.start <= span.end <= nodes.size
        and every child in span.start..span.end { nodes[child].parent == at }
    } else {
      not node.is_unfolded
    }
  }
}

// Returns a tree whose first level is unfolded.
pub fn Tree.new(project: Project, root: DefinitionId, direction: Direction) -> Tree {
  claim result.root == root and result.direction == direction
  claim result.has_current_rows(project) and result.follows(project)
  claim result.nodes[0].definition == root
  claim if any link: Link { result.nodes[0].has_link(project, direction, link) } {
    result.nodes[0].is_unfolded
  }

  var tree = Tree { root, direction, nodes: [Node { definition: root }], rows: [0] }
  tree.unfold(project, 0)
  tree
}

// Whether the rows are the root, and under each unfolded row its children, in order, but for those
// that are hidden and counted.
pub spec fn Tree.has_current_rows(self, project: Project) -> Bool {
  unfolded = rows_for(@nodes, 0, 1)
  shown = if @is_hiding { rows_inside(@nodes, project, unfolded) } else { unfolded }
  @rows == shown and @rows.size + @hidden_count == unfolded.size
}

// Those of the rows that don't leave the listing.
spec fn rows_inside(nodes: [Node], project: Project, rows: [Int]) -> [Int] {
  rows.filter(at => {
    nodes.get(at) is some(node)
      and (node.parent is none or not is_outside(project, node.definition))
  })
}

// Whether every node that has been unfolded has a child for each of its links, and no other.
spec fn Tree.follows(self, project: Project) -> Bool {
  every node in @nodes {
    if node.children is some(span) {
      node.definition is not none and are_links(@nodes, span, project, node, @direction)
    }
  }
}

spec fn are_links(
  nodes: [Node],
  span: Span,
  project: Project,
  parent: Node,
  direction: Direction,
) -> Bool {
  if span.end > nodes.size or any child in span.start..span.end { nodes[child].origin is none } {
    return false
  }

  every link: Link {
    parent.has_link(project, direction, link)
      == any child in span.start..span.end { nodes[child].stands_for(link) }
  }
}

// Whether a link belongs under this node. Only the top row of the callers has imports, and an
// import has nothing.
spec fn Node.has_link(self, project: Project, direction: Direction, link: Link) -> Bool {
  id = @definition else return false
  if @origin is some(:import(_)) { return false }

  calls.is_link(project.resolved, id, direction, link)
    or (@parent is none
      and direction is :callers
      and calls.is_import_link(project.resolved, id, link))
}

spec fn Node.stands_for(self, link: Link) -> Bool {
  @origin == link.origin and @definition == link.definition
}

// Whether `upper` is on the path from the root down to `node`, and isn't `node` itself.
spec fn Tree.is_above(self, upper: Int, node: Int) -> Bool {
  claim if result {
    0 <= upper < @nodes.size and @opened.has(@nodes[upper].definition)
  }

  decreases max(node, 0)

  parent = @nodes.get(node)?.parent else return false
  parent < node and (parent == upper or @is_above(upper, parent))
}

// Returns the node further up that has the same definition, if recursion closes at this one. It
// never does at an import.
pub fn Tree.repeated_ancestor(self, node: Size) -> Size? {
  claim terminates
  claim if result is some(upper) {
    @is_above(upper, node)
      and @nodes[upper].definition == @nodes[node].definition
      and not @nodes[node].is_import()
  }

  claim every upper in 0..@nodes.size {
    if @is_above(upper, node) and @nodes[upper].definition == @nodes[node].definition {
      result is not none or @nodes[node].is_import()
    }
  }

  definition = @nodes[node].definition
  if @nodes[node].is_import() or not @opened.has(definition) { return none }

  var lower = node
  while @nodes[lower].parent is some(parent) {
    invariant every upper: Int {
      if @is_above(upper, lower) { @is_above(upper, node) }
    }

    invariant every upper in 0..@nodes.size {
      if @is_above(upper, node) and @nodes[upper].definition == definition {
        @is_above(upper, lower)
      }
    }

    decreases lower

    if @nodes[parent].definition == definition { return parent }
    lower = parent
  }

  none
}

// Only recursion stops a row that has links from unfolding.
spec fn Tree.should_unfold(self, project: Project, node: Int) -> Bool {
  id = @nodes.get(node)?.definition else return false
  is_recursive = any upper, each in @nodes { @is_above(upper, node) and each.definition == id }
  not is_recursive and any link: Link { @nodes[node].has_link(project, @direction, link) }
}

// Whether each of the earlier nodes still stands for the same link, and none has been folded.
spec fn Tree.keeps(self, earlier: Tree) -> Bool {
  @root == earlier.root
    and @direction == earlier.direction
    and @is_hiding == earlier.is_hiding
    and @nodes.size >= earlier.nodes.size
    and every at, was in earlier.nodes {
      now = @nodes[at]
      now.definition == was.definition
        and now.origin == was.origin
        and now.parent == was.parent
        and (not was.is_unfolded or now == was)
    }
}

pub fn Tree.can_unfold(self, project: Project, node: Size) -> Bool {
  claim result == @should_unfold(project, node)

  @nodes[node].definition is some(id)
    and not @nodes[node].is_import()
    and (project.has_links(id, @direction) or not @imports_under(project, node).is_empty())
    and @repeated_ancestor(node) is none
}

fn Tree.imports_under(self, project: Project, node: Size) -> List<Link> {
  if @nodes[node] is Node { definition: some(id), parent: none, .. } and @direction is :callers {
    calls.import_links(project.resolved, id)
  } else {
    []
  }
}

pub fn Tree.unfold(edit self, project: Project, node: Size) {
  claim terminates
  claim @has_current_rows(project)
  claim if (old self).follows(project) { @follows(project) }
  claim if (old self).should_unfold(project, node) { @nodes[node].is_unfolded }
  claim if (old self).repeated_ancestor(node) is not none { @nodes == old @nodes }
  claim @keeps(old self)

  @open(project, node)
  @update_rows(project)
}

// Unfolds everything below a node, but each definition only once, where it's nearest. Unfolding
// every path could take exponential time. The repeats stay folded, and can be unfolded by hand.
// So do the guesses below it.
pub fn Tree.unfold_all(edit self, project: Project, node: Size) {
  claim terminates
  claim @has_current_rows(project)
  claim if (old self).follows(project) { @follows(project) }
  claim if (old self).should_unfold(project, node) { @nodes[node].is_unfolded }
  claim @keeps(old self)

  var is_done = List.filled(project.listing().definitions.size, false), waiting = Deque<Size>()
  waiting.push_back(node)
  while waiting.pop_front() is some(next) {
    invariant if (old self).should_unfold(project, node) {
      @nodes[node].is_unfolded
        or (identical(self, old self)
          and waiting.items() == [node]
          and is_done.all(each => not each))
    }

    decreases (is_done.count(each => not each), waiting.size)

    id = @nodes[next].definition else continue
    is_left_folded = @nodes[next].is_import() or (next != node and @nodes[next].is_folded_guess())
    if is_left_folded or is_done[Int(id)] { continue }

    is_done[Int(id)] = true
    @open(project, next)
    children = @nodes[next].children else continue
    for child in children.start..children.end { waiting.push_back(child) }
  }

  @update_rows(project)
}

pub fn Tree.fold(edit self, project: Project, node: Size) {
  claim @has_current_rows(project) and not @nodes[node].is_unfolded

  // What was unfolded inside it, or anywhere else, is remembered.
  claim @nodes.size == (old @nodes).size and every at, was in old @nodes {
    @nodes[at] == Node { ..was, is_unfolded: was.is_unfolded and at != node }
  }

  claim every followed: Project {
    if (old self).follows(followed) { @follows(followed) }
  }

  @nodes[node].is_unfolded = false
  @update_rows(project)
}

// Whether both have the same nodes, with the same ones unfolded.
pub spec fn Tree.differs_only_in_hiding(self, other: Tree) -> Bool {
  identical(self, Tree { ..other, is_hiding: @is_hiding, rows: @rows, hidden_count: @hidden_count })
}

pub fn Tree.set_hiding(edit self, project: Project, is_hiding: Bool) {
  require @direction is :callees

  claim @has_current_rows(project)
  claim @is_hiding == is_hiding and @differs_only_in_hiding(old self)

  @is_hiding = is_hiding
  @update_rows(project)
}

fn Tree.update_rows(edit self, project: Project) {
  claim terminates
  claim @has_current_rows(project)
  claim identical(self, Tree { ..old self, rows: @rows, hidden_count: @hidden_count })

  var rows = unfolded_rows(@nodes)
  count = rows.size
  if @is_hiding { rows = without_leaving(@nodes, project, rows) }
  @hidden_count = count - rows.size
  @rows = rows
}

// Returns those of the rows that don't leave the listing.
fn without_leaving(nodes: [Node], project: Project, rows: [Size]) -> List<Size> {
  claim terminates
  claim result == rows_inside(nodes, project, rows)

  var kept = List<Size>()
  for at in rows {
    if not nodes[at].leaves_listing(project) { kept.push(at) }
  }

  kept
}

// Whether none of the later children of this node's parent shows.
pub fn Tree.is_last_shown(self, project: Project, node: Size) -> Bool {
  parent = @nodes[node].parent else return true
  siblings = @nodes[parent].children else panic("a parent has children")
  @nodes[node + 1..siblings.end].all(later => @is_hiding and later.leaves_listing(project))
}

// This is the only place where the tree grows.
fn Tree.open(edit self, project: Project, node: Size) {
  // Nothing unfolds below the place where recursion closes.
  claim if (old self).repeated_ancestor(node) is not none { identical(self, old self) }
  claim if (old self).should_unfold(project, node) { @nodes[node].is_unfolded }
  claim @keeps(old self)
  claim if (old self).follows(project) { @follows(project) }

  if @nodes[node].is_unfolded or not @can_unfold(project, node) { return }

  if @nodes[node].children is not none {
    @nodes[node].is_unfolded = true
    return
  }

  id = @nodes[node].definition else panic("a node that can unfold has a definition")
  links = project.links(id, @direction) + @imports_under(project, node)
  @opened.add(id)
  @nodes[node].is_unfolded = true
  @nodes[node].children = Span { start: @nodes.size, end: @nodes.size + links.size }
  spec before = @nodes
  for at, link in links {
    invariant @nodes.size == before.size + at
    invariant every done in 0..at {
      made = @nodes[before.size + done]
      made.stands_for(links[done])
        and made.parent == node
        and made.children is none
        and not made.is_unfolded
    }

    @nodes.push(Node {
      definition: link.definition,
      origin: link.origin,
      parent: node,
      depth: @nodes[node].depth + 1,
    })
  }
}

// The rows for the nodes from `start` to `end`: each node, and then its children's if it's
// unfolded.
spec fn rows_for(nodes: [Node], start: Int, end: Int) -> [Int] {
  claim every at in result { 0 <= at < nodes.size }
  claim if start >= 0 {
    every at in start..min(end, nodes.size) { result.has(at) }
  }

  decreases max(nodes.size - start, 0)

  if start >= end { return [] }
  node = nodes.get(start) else return []
  inside = if node.is_unfolded and node.children is some(span) and span.start > start {
    rows_for(nodes, span.start, span.end)
  } else {
    []
  }

  [start] + inside + rows_for(nodes, start + 1, end)
}

// The rows for a stack of spans, from the top down.
spec fn rows_for_stack(nodes: [Node], spans: [Span]) -> [Int] {
  top = spans.last() else return []
  rows_for(nodes, top.start, top.end) + rows_for_stack(nodes, spans[..spans.size - 1])
}

// It doesn't recurse, so the tree can be any depth.
fn unfolded_rows(nodes: [Node]) -> List<Size> {
  proved require has_children_in_place(nodes)

  claim terminates
  claim result == rows_for(nodes, 0, 1)

  var rows = List<Size>(), waiting: List<Span> = [Span { start: 0, end: 1 }]
  while waiting.pop() is some(span) {
    invariant rows + rows_for_stack(nodes, waiting) == rows_for(nodes, 0, 1)
    decreases (rows_for(nodes, 0, 1).size - rows.size, waiting.size)

    if span.start >= span.end { continue }

    node = nodes[span.start]
    rows.push(span.start)
    waiting.push(Span { ..span, start: span.start + 1 })
    if node.is_unfolded and node.children is some(children) { waiting.push(children) }
  }

  rows
}
