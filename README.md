# Fewest Links to Add

A Stet package that proposes the fewest new links to repair a graph:

- **One-way links,** such as a site map with dead ends: afterward every node can reach every other.
- **Two-way links,** such as a cable plan: afterward the network survives the loss of any one link.

It uses the endpoints that you prefer, and returns the count that shows fewer links won't do.

## Using it
Add it to your project with `stet add PATH_TO_THIS_FOLDER local/fewestlinks`.

```stet
import local/fewestlinks

fn main() {
  pages: List<Text> = ["home", "shop", "about", "thanks"]
  links: List<(Text, Text)> = [("home", "shop"), ("home", "about"), ("shop", "thanks")]
  visits = [900, 400, 50, 30]

  repair = fewestlinks.repair_directed_named(pages, links, visits)
  Console.print("links needed: {repair.lower_bound()}")
  for link in repair.additions { Console.print("add {link.from} -> {link.to}") }
}
```
```
links needed: 2
add about -> home
add thanks -> home
```
demo/main.stet is a longer program, which repairs a cable plan too.

| Call | Nodes | Links |
|-|-|-|
| `repair_directed(node_count, links, scores)` | `0..node_count` | one-way `(from, to)` pairs |
| `repair_undirected(node_count, links, scores)` | `0..node_count` | two-way pairs |
| `repair_directed_named(nodes, links, scores)` | a list of Texts or other keys | one-way pairs |
| `repair_undirected_named(nodes, links, scores)` | a list of Texts or other keys | two-way pairs |

**List a two-way link once.** A repeat, in either direction, counts as a second cable.

`scores` can be left out. It has a number for each node, and higher is better. Of the shortest
repairs that avoid parallel links, you get one whose links' ends have the highest total score.

A call fails with a `Problem` if a link names an unknown node, a name is repeated, the scores don't
match the nodes, or there are more than 2^29 nodes and links together.

## What you get
`additions` lists the new links, each with `from`, `to` and `is_parallel`. That flag marks a link
that runs beside an old one or an earlier addition. Only a two-way network of two nodes needs one.

The other fields list the groups of nodes that force the repair, and `lower_bound()` counts them.
A graph that already qualifies has no such groups, and gets no additions.

| Repair | Groups | `lower_bound()` |
|-|-|-|
| Directed | `sources`, which no link enters, and `sinks`, which no link leaves. A group that's cut off is both | the larger of the two counts |
| Undirected | `leaves`, which hang by one link, and `isolated` pieces, which have none | half the leaves, rounded up, plus the isolated pieces |

Apart from sorting those groups, the work is linear. In test/large.stet, a million numbered nodes
with up to four million links take from 0.1 to 3.5 seconds, checks included.

## What's proved
These cover `repair_directed` and `repair_undirected`. meaning.stet defines their terms.

**Checked on every call.** The planning isn't proved. Each plan is checked before it's returned, and
one that failed would cause a panic. The checks are proved, so for any repair that you're given:
- With the additions, every node reaches every other. If the links are two-way, that's still so after
  the loss of any one, old or new.
- No shorter list of links would do that, and the number of additions equals `lower_bound()`.
- There are no additions if the graph already qualifies.
- Each addition joins two different nodes of the graph.

**Proved outright.**
- An addition is flagged exactly when it repeats an old link or an earlier addition.
- A call fails with a `Problem` exactly when its input is invalid.

**Only tested,** against a slow model on every simple graph of up to four nodes (five if undirected)
and on larger random ones, and on small ones against a search of all other repairs:
- Every call on valid input ends, and none panics.
- The groups are the right ones.
- No other repair scores higher, and parallel links are avoided.

The `_named` calls number the nodes, make the calls above, and put the names back. That translation
is only tested, by examples.
