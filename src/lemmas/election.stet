// Facts about turning ids into positions.
part of election

proof fn positions_are_named(
  positions: [Int],
  ids: [Text],
  index: Map<Text, Position>,
  projects: [Project],
) {
  require projects.size <= Size.max_items(), is_index(index, projects), is_ascending(positions)
  require every at in positions { ids.any(id => index.get(id) == at) }
  require every id in ids { index.get(id) is some(at) and positions.has(at) }
  claim positions == named(ids, projects)

  prove every at in positions { named(ids, projects).has(at) }
  prove every at in named(ids, projects) { positions.has(at) }

  same_members_sorted(positions, named(ids, projects), (a, b) => a < b)
}
