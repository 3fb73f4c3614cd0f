// Gives names to numbered nodes, so that a `_named` call can be compared with a numbered one.

import fewestlinks { NewLink, PricedLink }
import random
import ./model { Link }

// `names[node]` is that node's name.
pub data Naming { names: List<Text> }

// The names are shuffled, so their own order says nothing about the nodes'.
pub fn Naming.random(edit rng: random.Rng, node_count: Int) -> Naming {
  var names = model.numbers(node_count).map(number => "node {number}")
  rng.shuffle(edit names)
  Naming { names }
}

pub fn Naming.nodes(self, nodes: [Int]) -> List<Text> { nodes.map(node => @names[node]) }

pub fn Naming.groups(self, groups: [List<Int>]) -> List<List<Text>> {
  groups.map(group => @nodes(group))
}

pub fn Naming.links(self, links: [Link]) -> List<(Text, Text)> {
  links.map(((from, to)) => (@names[from], @names[to]))
}

pub fn Naming.additions(self, additions: [NewLink<Int>]) -> List<NewLink<Text>> {
  additions.map((NewLink { from, to, is_parallel }) => NewLink {
    from: @names[from],
    to: @names[to],
    is_parallel,
  })
}

pub fn Naming.priced_additions(self, additions: [PricedLink<Int>]) -> List<PricedLink<Text>> {
  additions.map((PricedLink { from, to, is_parallel, price }) => PricedLink {
    from: @names[from],
    to: @names[to],
    is_parallel,
    price,
  })
}
