// What follows from the claims of a tree's methods.
part of tree

// Whether this is something that the listing defines.
spec fn is_listed(project: Project, definition: DefinitionId?) -> Bool {
  id = definition else return false
  project.listing().definitions.get(Int(id))?.kind is some(:module | :type | :function | :variable)
}

// Hiding never takes away the top row, or the row of something that the listing defines. It takes
// the calls to externals and to names that aren't found, and counts all that it takes.
pub proof fn hides_only_what_leaves(tree: Tree, project: Project) {
  require tree.has_current_rows(project) and tree.is_hiding

  spec unfolded = rows_for(tree.nodes, 0, 1)
  claim tree.rows.size + tree.hidden_count == unfolded.size
  claim every at in unfolded {
    if at == 0 or is_listed(project, tree.nodes[at].definition) { tree.rows.has(at) }
  }

  claim every at, node in tree.nodes {
    if node.parent is not none and is_outside(project, node.definition) { not tree.rows.has(at) }
  }
}

// No caller or callee is missing: a row that's unfolded has a row under it for each of its links,
// unless it's hiding those that leave the listing.
pub proof fn no_link_is_missing(tree: Tree, project: Project, row: Size, link: Link) {
  require tree.has_current_rows(project) and tree.follows(project)
  require tree.rows.has(row) and row < tree.nodes.size and tree.nodes[row].is_unfolded
  require tree.nodes[row].has_link(project, tree.direction, link)
  require not tree.is_hiding or is_listed(project, link.definition)

  claim any child in tree.rows {
    tree.nodes.get(child) is some(shown) and shown.parent == row and shown.stands_for(link)
  }

  if tree.nodes[row].children is some(span) {
    prove every child in span.start..span.end { rows_for(tree.nodes, 0, 1).has(child) } by {
      children_show(tree.nodes, 0, 1, row, child)
    }
  }
}

proof fn children_show(nodes: [Node], start: Int, end: Int, row: Int, child: Int) {
  require has_children_in_place(nodes) and 0 <= row < nodes.size and nodes[row].is_unfolded
  require nodes[row].children is some(span) and span.start <= child < span.end
  decreases max(nodes.size - start, 0)

  claim if rows_for(nodes, start, end).has(row) { rows_for(nodes, start, end).has(child) }

  if 0 <= start < min(end, nodes.size) {
    children_show(nodes, start + 1, end, row, child)
    if nodes[start].children is some(inside) {
      children_show(nodes, inside.start, inside.end, row, child)
    }
  }
}
