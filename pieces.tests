import ./tests/model

test "the pieces of every graph of up to four nodes are the graph library's components" {
  for node_count in 0..=4 {
    possible = model.one_way_links(node_count)
    for set in 0..1 << possible.size {
      links = model.subset(possible, set)
      components = graph_of(node_count, links).strongly_connected_components()
      pieces = Pieces(node_count, links)
      expect pieces.count == components.count and pieces.labels == components.labels
    }
  }
}
