// Why a search finds no more than it should.
part of reach

// A search finds nothing that a closed set lacks, since each find follows from an earlier one.
proof fn is_least(
  resolved: Resolved,
  successors: Successors,
  order: [DefinitionId],
  other: Set<DefinitionId>,
  count: Int,
) {
  require is_closed(resolved, other) and 0 <= count <= order.size
  require every from: DefinitionId, to: DefinitionId {
    if leads(successors, from, to) {
      may_call(resolved, from, to) or loads(resolved.listing, from, to)
    }
  }

  require every at, id in order {
    is_entry(resolved.listing, id) or any earlier in 0..at { leads(successors, order[earlier], id) }
  }

  decreases count

  claim every at in 0..count { other.has(order[at]) }

  if count > 0 { is_least(resolved, successors, order, other, count - 1) }
}
