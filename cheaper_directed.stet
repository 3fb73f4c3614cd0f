// Looks for a small change that improves a shortest one-way repair.

part proofs/cheaper_directed

import ./changes {
  Prices, handed_round, improves, is_repair, prices_of, resists_handing_round, total_price,
}
import ./condensed { Condensed }
import ./handing_round { after_handing_round, can_hand_round }
import ./meaning { are_within, closed_ends, join_real_nodes, reaches, total_score }
import ./onward { Onward }
import ./partners { best_partners, is_no_use, leads_nowhere, saving_of }
import ./preferences { Preferences }
import ./proofs/detours { only_detours_serve }
import ./proofs/progress { is_improvement, is_irreplaceable }
import ./proofs/shortest { is_fewest }
import ./quotes { Quotes, quote_table }
import ./replacement { after_replacing, all_but, beats, better_link, one_link_decides }

// What's kept from one change to the next, so that it isn't worked out again.
pub type Survey { graph: Condensed, onward: Onward, quotes: Quotes }

pub spec fn Survey.is_of(self, node_count: Int, links: [(Int, Int)], added: [(Int, Int)]) -> Bool {
  @graph.size() == node_count
    and @graph.links == links
    and @onward.links == links
    and @onward.added == added
    and @quotes.cover(added.size)
}

pub spec fn Survey.fits(
  self,
  node_count: Int,
  links: [(Int, Int)],
  added: [(Int, Int)],
  prices: Prices,
) -> Bool {
  @is_of(node_count, links, added) and @quotes.fit(added, prices)
}

internal fn Survey.new<Node: Copy + Owned>(
  links: [(Int, Int)],
  added: [(Int, Int)],
  nodes: [Node],
  price: fn(Node, Node) -> u32,
) -> Survey {
  proved require is_fewest(nodes.size, links, added.size, :one_way)
    and are_within(nodes.size, added)
  claim result.fits(nodes.size, links, added, prices_of(nodes, price))

  graph = Condensed(nodes.size, links)
  Survey { onward: Onward(graph, added), quotes: Quotes.new(added, nodes, price), graph }
}

// The repair after a small change to the link at this index, if there's one that improves it. The
// survey is then of that repair.
internal fn improve<Node: Copy + Owned>(
  edit survey: Survey,
  links: ProofOnly<List<(Int, Int)>>,
  added: [(Int, Int)],
  at: Size,
  preferences: Preferences,
  nodes: [Node],
  price: fn(Node, Node) -> u32,
) -> List<(Int, Int)>? {
  spec prices = prices_of(nodes, price)
  proved require at < added.size and preferences.covers(nodes.size)
  proved require survey.is_of(nodes.size, links, added)
  proved require is_fewest(nodes.size, links, added.size, :one_way)
  proved require is_repair(nodes.size, links, added, :one_way)
  claim not (old survey).quotes.fit(added, prices)
    or if result is some(better) {
      survey.fits(nodes.size, links, better, prices)
        and is_improvement(nodes.size, links, better, added, preferences, :one_way, prices)
    } else {
      survey.fits(nodes.size, links, added, prices)
        and is_irreplaceable(nodes.size, links, added, at, preferences, :one_way, prices)
        and leads_nowhere(nodes.size, links, added, at, quote_table(added, prices))
    }

  if replacement_for(survey.graph, added, at, preferences, nodes, price) is some(link) {
    changed = after_replacing(added, at, link)
    survey.onward.replace(survey.graph, changed, at)
    survey.quotes.replace(proof_only(added), changed, at, nodes, price)
    return changed
  }

  (second, third) =
    try best_partners(survey.graph, survey.onward, survey.quotes, added, at, nodes, price)
  changed = after_handing_round(added, at, second, third)
  proof savings_add_up(nodes.size, added, at, second, third, prices)
  proof only_prices_change(added, at, second, third, preferences, prices)
  survey.onward.hand_round(at, second, third)
  survey.quotes.hand_round(proof_only(added), at, second, third)
  changed
}

// The best link to take the place of the one at this index, if any would improve the repair.
fn replacement_for<Node: Copy + Owned>(
  graph: Condensed,
  added: [(Int, Int)],
  at: Size,
  preferences: Preferences,
  nodes: [Node],
  price: fn(Node, Node) -> u32,
) -> (Int, Int)? {
  spec prices = prices_of(nodes, price)
  spec links = graph.links
  proved require at < added.size and nodes.size == graph.size() and preferences.covers(nodes.size)
  proved require is_fewest(nodes.size, links, added.size, :one_way)
  proved require is_repair(nodes.size, links, added, :one_way)
  claim if result is some(link) {
    spec changed = added.with_item_at(at, link)
    is_improvement(nodes.size, links, changed, added, preferences, :one_way, prices)
  } else {
    is_irreplaceable(nodes.size, links, added, at, preferences, :one_way, prices)
  }

  // Another link can do this one's work just if there's a detour by way of it.
  rest = all_but(added, at)
  tails = reached_nodes(graph.reached_from(added[at].0, rest))
  heads = reached_nodes(graph.reaching(added[at].1, rest))
  proof only_detours_serve(nodes.size, links, added, at)
  found = better_link(tails, heads, added[at], [], preferences, :one_way, nodes, price)

  // A better link makes a better repair.
  proof if found is some(link) {
    one_link_decides(added, at, link, preferences, :one_way, prices)
  } else {
    no_detour_beats(nodes.size, links, added, at, tails, heads, preferences, prices)
  }

  found
}

fn reached_nodes(is_reached: [Bool]) -> List<Int> {
  claim every node: Int {
    result.has(node) == (0 <= node < is_reached.size and is_reached[node])
  }

  var found = List<Int>()
  for node, is_found in is_reached {
    if is_found { found.push(node) }
  }

  found
}
