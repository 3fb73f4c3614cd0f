import fewestlinks { NewLink, Problem, repair_directed_named, repair_undirected_named }
import random
import ./graphs { random_links }
import ./model
import ./naming { Naming }

test "a site's dead ends are linked to its favorite page" {
  pages: List<Text> = ["shop", "home", "about", "thanks"]
  links: List<(Text, Text)> = [("home", "shop"), ("home", "about"), ("shop", "thanks")]
  repair = repair_directed_named(pages, links, [9, 5, 0, 0])
  expect repair.additions == [
    NewLink<Text> { from: "thanks", to: "home", is_parallel: false },
    NewLink<Text> { from: "about", to: "shop", is_parallel: false },
  ]
  expect repair.sources == [["home"]] and repair.sinks == [["about"], ["thanks"]]
}

test "nodes can be any keys, and their pieces are given by name" {
  repair = repair_undirected_named([30, 10, 20], [(10, 30)])
  added = repair.additions.map(link => (min(link.from, link.to), max(link.from, link.to)))
  expect added.sorted() == [(10, 20), (20, 30)]
  expect repair.leaves == [[30], [10]] and repair.isolated == [[20]]
}

test "a parallel link between named nodes is flagged" {
  repair = repair_undirected_named(['a', 'b'], [('a', 'b')])
  expect repair.additions.map(link => link.is_parallel) == [true]
}

test "an unknown or repeated name is refused" {
  expect repair_directed_named([7, 8], [(7, 8), each((7, 0), (0, 7))]) fails :unknown_node(1)
  expect repair_undirected_named([7, 8, 7], []) fails :repeated_node(2)
  expect repair_undirected_named([7, 8], [], [1]) fails :wrong_score_count
}

test "the first repeated name and the first unknown one are those reported" {
  expect repair_directed_named([7, 8, 9, 8, 7], []) fails :repeated_node(3)
  expect repair_undirected_named([7, 8], [(7, 8), (8, 7), (8, 1), (0, 7)]) fails :unknown_node(2)
}

test "a page is closed by its name" {
  pages: List<Text> = ["home", "shop", "about", "thanks"]
  links: List<(Text, Text)> = [
    ("home", "shop"),
    ("shop", "home"),
    ("home", "about"),
    ("shop", "thanks"),
  ]
  scores = [900, 400, 50, 30]
  frozen = repair_directed_named(pages, links, scores, ["home"])
  expect frozen.additions.map(link => "{link.from} {link.to}").sorted()
    == ["about shop", "thanks shop"]
  expect frozen.sources == [["home", "shop"]]
  open = repair_directed_named(pages, links, scores, [])
  expect open.additions.map(link => "{link.from} {link.to}").sorted()
    == ["about home", "thanks home"]
}

test "the first closed name that isn't a node's is refused, even if the graph qualifies" {
  nodes = ['a', 'b', 'c']
  ring: List<(Char, Char)> = [('a', 'b'), ('b', 'c'), ('c', 'a')]
  closed = ['b', 'b', 'q', 'r']
  expect repair_undirected_named(nodes, ring, closed: nodes).additions.is_empty()
  expect repair_undirected_named(nodes, ring, [], closed) fails :unknown_closed_node(2)
  expect repair_directed_named(nodes, ring, [], closed) fails :unknown_closed_node(2)
}

test "names are compared exactly, and one may be empty" {
  pages: List<Text> = ["home", "Home", "", "home "]
  links: List<(Text, Text)> = [("home", "Home"), ("Home", ""), ("", "home ")]
  expect repair_directed_named(pages, links).additions
    == [NewLink<Text> { from: "home ", to: "home", is_parallel: false }]
  expect repair_directed_named(pages, links, closed: ["", "HOME"]) fails :unknown_closed_node(1)
  expect "{Problem.unknown_closed_node(1)}"
    == "the entry at index 1 of the closed list isn't a node"
}

test "a graph with shuffled names gets the same repair as it does with numbers" (seed: Int) {
  var rng = random.new(seed)
  count = 1 + rng.below(12)
  links = random_links(edit rng, count, 2 * count)
  scores = List.filled_by(count, _ => rng.below(9))
  naming = Naming.random(edit rng, count)
  (names, named_links) = (naming.names, naming.links(links))

  // The closed names are in another order, and each is there twice.
  closed = model.members(count, each(0, rng.below(1 << count)))
  var closed_names = naming.nodes(closed + closed)
  rng.shuffle(edit closed_names)

  one_way = fewestlinks.repair_directed(count, links, scores, closed)
  expect repair_directed_named(names, named_links, scores, closed_names)
    == fewestlinks.DirectedRepair {
      additions: naming.additions(one_way.additions),
      sources: naming.groups(one_way.sources),
      sinks: naming.groups(one_way.sinks),
    }

  two_way = fewestlinks.repair_undirected(count, links, scores, closed)
  expect repair_undirected_named(names, named_links, scores, closed_names)
    == fewestlinks.UndirectedRepair {
      additions: naming.additions(two_way.additions),
      leaves: naming.groups(two_way.leaves),
      isolated: naming.groups(two_way.isolated),
    }
}

test "each problem says what's wrong" {
  expect "{Problem.too_large}" == "the graph has more than 536870912 nodes and links"
  expect "{Problem.unknown_node(3)}" == "the link at index 3 has an end that isn't a node"
  expect "{Problem.wrong_score_count}" == "there has to be one score for each node, or none at all"
  expect "{Problem.repeated_node(2)}" == "the node at index 2 has the same name as an earlier one"
  expect "{Problem.unknown_closed_node(4)}"
    == "the entry at index 4 of the closed list isn't a node"
}
