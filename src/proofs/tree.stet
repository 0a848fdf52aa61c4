// What follows from the claims of a tree's methods.
part of tree

// No caller or callee is missing: a row that's unfolded has a row under it for each of its links.
pub proof fn no_link_is_missing(tree: Tree, project: Project, row: Size, link: Link) {
  require tree.has_current_rows(project) and tree.follows(project)
  require tree.rows.has(row) and row < tree.nodes.size and tree.nodes[row].is_unfolded
  require tree.nodes[row].has_link(project, tree.direction, link)

  claim any child in tree.rows {
    tree.nodes.get(child) is some(shown) and shown.parent == row and shown.stands_for(link)
  }

  if tree.nodes[row].children is some(span) {
    prove every child in span.start..span.end { tree.rows.has(child) } by {
      children_show(tree.nodes, 0, 1, row, child)
    }
  }
}

proof fn children_show(nodes: [Node], start: Int, end: Int, row: Int, child: Int) {
  require has_children_in_place(nodes) and 0 <= row < nodes.size and nodes[row].is_unfolded
  require nodes[row].children is some(span) and span.start <= child < span.end
  decreases max(nodes.size - start, 0)

  claim if rows_for(nodes, start, end).has(row) { rows_for(nodes, start, end).has(child) }

  if 0 <= start < min(end, nodes.size) {
    children_show(nodes, start + 1, end, row, child)
    if nodes[start].children is some(inside) {
      children_show(nodes, inside.start, inside.end, row, child)
    }
  }
}
