// Repairs large graphs of awkward shapes, and prints how long each took. The proofs don't cover
// time, memory or the build, so this looks for a slow case, and checks each repair in the built
// program. The argument is the number of nodes.

import fewestlinks { NewLink, repair_directed, repair_undirected }
import graph { Graph }
import random

type Shape = isolated | path | star | binary_tree | comb | random_tree | sparse | dense

fn links_of(shape: Shape, node_count: Int, edit rng: random.Rng) -> List<(Int, Int)> {
  last = node_count - 1
  match shape {
    :isolated => []
    :path => List.filled_by(last, at => (at, at + 1))
    :star => List.filled_by(last, at => (0, at + 1))
    :binary_tree => List.filled_by(last, at => (at / 2, at + 1))
    :comb => List.filled_by(last, at => (at + 1, at - at % 2))
    :random_tree => List.filled_by(last, at => (rng.below(at + 1), at + 1))
    :sparse => List.filled_by(node_count, _ => (rng.below(node_count), rng.below(node_count)))
    :dense => List.filled_by(4 * node_count, _ => (rng.below(node_count), rng.below(node_count)))
  }
}

// How many one-way and two-way links a shape needs, where that's easy to say.
fn expected_counts(shape: Shape, node_count: Int) -> (Int, Int)? {
  match shape {
    :isolated => (node_count, node_count)
    :path => (1, 1)
    :star => (node_count - 1, node_count / 2)
    :binary_tree => (node_count.ceil_div(2), node_count.ceil_div(4))
    :comb | :random_tree | :sparse | :dense => none
  }
}

fn with_additions(links: [(Int, Int)], additions: [NewLink<Int>]) -> List<(Int, Int)> {
  links + additions.map(link => (link.from, link.to))
}

// This asks the graph library, whose search the package doesn't use.
fn is_strongly_connected(node_count: Int, links: [(Int, Int)]) -> Bool {
  repaired = Graph.from_edges(node_count, links) else return false
  repaired.strongly_connected_components().count == 1
}

fn are_enough(
  node_count: Int,
  links: [(Int, Int)],
  one_way: [NewLink<Int>],
  two_way: [NewLink<Int>],
) -> Bool {
  is_strongly_connected(node_count, with_additions(links, one_way))
    and repair_undirected(node_count, with_additions(links, two_way)).lower_bound() == 0
}

fn has_same_counts_by_name(links: [(Int, Int)], scores: [Int], counts: (Int, Int)) -> Bool {
  names = List.filled_by(scores.size, node => "node {node}")
  named = links.map(((from, to)) => (names[from], names[to]))
  fewestlinks.repair_directed_named(names, named, scores).additions.size == counts.0
    and fewestlinks.repair_undirected_named(names, named, scores).additions.size == counts.1
}

fn random_half(node_count: Int) -> List<Int> {
  var rng = random.new(2), nodes = List.filled_by(node_count, node => node)
  rng.shuffle(edit nodes)
  nodes.truncate(node_count / 2)
  nodes
}

// Closing nodes doesn't change the number of links, and shouldn't take much longer.
fn passes_when_closed(
  links: [(Int, Int)],
  scores: [Int],
  closed: [Int],
  counts: (Int, Int),
  usual_time: Duration,
) -> Bool {
  start = Clock.monotonic()
  one_way = repair_directed(scores.size, links, scores, closed).additions
  two_way = repair_undirected(scores.size, links, scores, closed).additions
  took = Clock.monotonic() - start
  Console.print("  both with half closed in {took.ms()} ms")
  took < usual_time * 3 + 2s
    and (one_way.size, two_way.size) == counts
    and are_enough(scores.size, links, one_way, two_way)
}

fn main() -> u8 {
  node_count = match Env.args() {
    [count] => count.to_int() else panic("the argument is a number of nodes, from 3 up")
    else => 300_000
  }

  var rng = random.new(1)
  scores = List.filled_by(node_count, _ => rng.below(1000))
  closed = random_half(node_count)
  for shape in Shape.all {
    links = links_of(shape, node_count, edit rng)
    start = Clock.monotonic()
    one_way = repair_directed(node_count, links, scores).additions
    middle = Clock.monotonic()
    two_way = repair_undirected(node_count, links, scores).additions
    (first_ms, second_ms) = ((middle - start).ms(), (Clock.monotonic() - middle).ms())
    Console.print(
      "{shape}: {one_way.size} one-way in {first_ms} ms, {two_way.size} two-way in {second_ms} ms"
    )
    found = (one_way.size, two_way.size)
    if expected_counts(shape, node_count) is some(counts) and counts != found {
      Log.line("expected {counts.0} and {counts.1}")
      return 1
    }

    if not are_enough(node_count, links, one_way, two_way) {
      Log.line("a repair isn't enough")
      return 1
    }

    if not has_same_counts_by_name(links, scores, found) {
      Log.line("the named nodes got other counts")
      return 1
    }

    if not passes_when_closed(
      links,
      scores,
      closed,
      found,
      Duration.from_ms(first_ms + second_ms),
    ) {
      Log.line("with closed nodes, a repair was too slow, had another count, or isn't enough")
      return 1
    }
  }

  0
}
