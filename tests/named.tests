import fewestlinks { NewLink, Problem, repair_directed_named, repair_undirected_named }

test "a site's dead ends are linked to its favorite page" {
  pages: List<Text> = ["shop", "home", "about", "thanks"]
  links: List<(Text, Text)> = [("home", "shop"), ("home", "about"), ("shop", "thanks")]
  repair = repair_directed_named(pages, links, [9, 5, 0, 0])
  expect repair.additions == [
    NewLink<Text> { from: "thanks", to: "home", is_parallel: false },
    NewLink<Text> { from: "about", to: "shop", is_parallel: false },
  ]
  expect repair.sources == [["home"]] and repair.sinks == [["about"], ["thanks"]]
}

test "nodes can be any keys, and their pieces are given by name" {
  repair = repair_undirected_named([30, 10, 20], [(10, 30)])
  added = repair.additions.map(link => (min(link.from, link.to), max(link.from, link.to)))
  expect added.sorted() == [(10, 20), (20, 30)]
  expect repair.leaves == [[30], [10]] and repair.isolated == [[20]]
}

test "a parallel link between named nodes is flagged" {
  repair = repair_undirected_named(['a', 'b'], [('a', 'b')])
  expect repair.additions.map(link => link.is_parallel) == [true]
}

test "an unknown or repeated name is refused" {
  expect repair_directed_named([7, 8], [(7, 8), each((7, 0), (0, 7))]) fails :unknown_node(1)
  expect repair_undirected_named([7, 8, 7], []) fails :repeated_node(2)
  expect repair_undirected_named([7, 8], [], [1]) fails :wrong_score_count
}

test "each problem says what's wrong" {
  expect "{Problem.too_large}" == "the graph has more than 536870912 nodes and links"
  expect "{Problem.unknown_node(3)}" == "the link at index 3 has an end that isn't a node"
  expect "{Problem.wrong_score_count}" == "there has to be one score for each node, or none at all"
  expect "{Problem.repeated_node(2)}" == "the node at index 2 has the same name as an earlier one"
}
