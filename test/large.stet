// Repairs large graphs of awkward shapes, and prints how long each took. Every repair checks
// itself, so this looks for a panic, a deep recursion or a slow case. The argument is the number of
// nodes.

import fewestlinks { repair_directed, repair_undirected }
import random

type Shape = isolated | path | star | binary_tree | comb | random_tree | sparse | dense

fn links_of(shape: Shape, node_count: Int, edit rng: random.Rng) -> List<(Int, Int)> {
  last = node_count - 1
  match shape {
    :isolated => []
    :path => List.filled_by(last, at => (at, at + 1))
    :star => List.filled_by(last, at => (0, at + 1))
    :binary_tree => List.filled_by(last, at => (at / 2, at + 1))
    :comb => List.filled_by(last, at => (at + 1, at - at % 2))
    :random_tree => List.filled_by(last, at => (rng.below(at + 1), at + 1))
    :sparse => List.filled_by(node_count, _ => (rng.below(node_count), rng.below(node_count)))
    :dense => List.filled_by(4 * node_count, _ => (rng.below(node_count), rng.below(node_count)))
  }
}

// How many one-way and two-way links a shape needs, where that's easy to say.
fn expected_counts(shape: Shape, node_count: Int) -> (Int, Int)? {
  match shape {
    :isolated => (node_count, node_count)
    :path => (1, 1)
    :star => (node_count - 1, node_count / 2)
    :binary_tree => (node_count.ceil_div(2), node_count.ceil_div(4))
    :comb | :random_tree | :sparse | :dense => none
  }
}

fn main() -> u8 {
  node_count = match Env.args() {
    [count] => count.to_int() else panic("the argument is a number of nodes, from 3 up")
    else => 300_000
  }

  var rng = random.new(1)
  scores = List.filled_by(node_count, _ => rng.below(1000))
  for shape in Shape.all {
    links = links_of(shape, node_count, edit rng)
    start = Clock.monotonic()
    one_way = repair_directed(node_count, links, scores).additions.size
    middle = Clock.monotonic()
    two_way = repair_undirected(node_count, links, scores).additions.size
    (first_ms, second_ms) = ((middle - start).ms(), (Clock.monotonic() - middle).ms())
    Console.print(
      "{shape}: {one_way} one-way in {first_ms} ms, {two_way} two-way in {second_ms} ms"
    )
    if expected_counts(shape, node_count) is some(counts) and counts != (one_way, two_way) {
      Log.line("expected {counts.0} and {counts.1}")
      return 1
    }
  }

  0
}
