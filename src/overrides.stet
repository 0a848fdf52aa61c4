// What uses may mean only through the descendants of a type. Thousands of uses may each have the
// same thousands of overrides, so they share one group.
import ./listing { DefinitionId, Kind, Listing }

pub type GroupId = index of Overrides.groups

// `ids` are in the listing's order. The rest sums them up, so that no use has to go through them.
pub data Group { ids: Set<DefinitionId>, kinds: List<Kind>, method_count: Size }

pub type Overrides {
  pub readonly groups: List<Group> = [],
  by_member: Map<DefinitionId, List<GroupId>> = Map(),
}
  claim every id: DefinitionId, group: GroupId {
    (@by_member.get(id) is some(groups) and groups.has(group)) == is_in_group(@groups, group, id)
  }

spec fn is_in_group(groups: [Group], group: GroupId, id: DefinitionId) -> Bool {
  groups.get(Int(group)) is some(each) and each.ids.has(id)
}

pub spec fn Overrides.has(self, group: GroupId, id: DefinitionId) -> Bool {
  is_in_group(@groups, group, id)
}

pub fn Overrides.new() -> Overrides { Overrides {} }

// Returns none if there are no `ids`, which have to be in the listing's order.
pub fn Overrides.add(edit self, listing: Listing, ids: [DefinitionId]) -> GroupId? {
  if ids.is_empty() { return none }

  added = GroupId(@groups.size)
  for at, member in ids {
    invariant every id: DefinitionId, group: GroupId {
      (@by_member.get(id) is some(groups) and groups.has(group))
        == (is_in_group(@groups, group, id) or (group == added and ids[..at].has(id)))
    }

    @by_member.get_or_insert(member, []).push(added)
  }

  @groups.push(Group {
    ids: Set.of(ids),
    kinds: Set.of(ids.map(id => listing.definitions[id].kind)).keys(),
    method_count: ids.count(id => listing.is_method(id)),
  })

  added
}

pub fn Overrides.ids_in(self, group: GroupId?) -> List<DefinitionId> {
  claim every id: DefinitionId { result.has(id) == (group is some(each) and @has(each, id)) }

  if group is some(each) { @groups[each].ids.keys() } else { [] }
}

pub fn Overrides.groups_with(self, id: DefinitionId) -> [GroupId] {
  claim every group: GroupId { result.has(group) == @has(group, id) }

  @by_member.get(id) else []
}
