# Fewest Links to Add

This Stet package proposes the fewest new links that would repair a graph. It does two jobs:

- If the links are **one-way**, as in a site map with dead ends, the repair lets every node reach every
  other.
- If they're **two-way**, as in a cable plan, it lets the network survive the loss of any one link.

It uses the endpoints that you prefer, and returns the count that shows fewer links won't do. If you
say what each link would cost, it looks for a cheap repair of that size. You can also close nodes to
new links.

## Using it
Make a project, if you don't have one, and add the package to it:

```sh
stet new sitemap tool empty
cd sitemap
stet add PATH_TO_THIS_FOLDER local/fewestlinks
```
Put this program in src/main.stet. It repairs a site with two dead ends, and prefers to link to the
pages that have the most visits.

```stet
import local/fewestlinks

fn main() {
  pages: List<Text> = ["home", "shop", "about", "thanks"]
  links: List<(Text, Text)> = [("home", "shop"), ("home", "about"), ("shop", "thanks")]
  visits = [900, 400, 50, 30]

  repair = fewestlinks.repair_directed_named(pages, links, visits)
  Console.print("links needed: {repair.lower_bound()}")
  for link in repair.additions { Console.print("add {link.from} -> {link.to}") }
}
```
Then `stet run` prints:
```
links needed: 2
add about -> home
add thanks -> home
```
demo/main.stet is a longer program, which repairs a cable plan too, and prices it by distance.

Choose the call by how you identify your nodes, and by the kind of link:

| Call | Nodes | Links |
|-|-|-|
| `repair_directed(node_count, links, scores, closed)` | `0..node_count` | one-way `(from, to)` pairs |
| `repair_undirected(node_count, links, scores, closed)` | `0..node_count` | two-way pairs |
| `repair_directed_named(nodes, links, scores, closed)` | a list of Texts or other keys | one-way pairs |
| `repair_undirected_named(nodes, links, scores, closed)` | a list of Texts or other keys | two-way pairs |

**List a two-way link once.** A repeat, in either direction, counts as a second cable.

`scores` and `closed` can be left out. `scores` has a number for each node, and higher is better. Of
the shortest repairs that avoid parallel links, and then closed nodes, you get one whose links' ends
have the highest total score.

A call fails with a `Problem` if a link names an unknown node, a name is repeated, the scores don't
match the nodes, a closed entry isn't a node, or there are more than 2^29 nodes and links together.
Its index is that of the first bad link or closed entry, or of the first name that's a repeat.

## What you get
`additions` lists the new links, each with `from`, `to` and `is_parallel`. That flag marks a link
that runs beside an old one or an earlier addition. Only a two-way network of two nodes needs one.

The other fields list the groups of nodes that force the repair, and `lower_bound()` counts them.
A graph that already qualifies has no such groups, and gets no additions.

| Repair | Groups | `lower_bound()` |
|-|-|-|
| Directed | `sources`, which no link enters, and `sinks`, which no link leaves. A group that's cut off is both | the larger of the two counts |
| Undirected | `leaves`, which hang by one link, and `isolated` pieces, which have none | half the leaves, rounded up, plus the isolated pieces |

## Closing a node
Every call takes an optional `closed` list, for a page that's frozen or a switch with no port left.
It has numbers, or names in a `_named` call. Its order doesn't matter, and neither does a repeat.

```stet
import local/fewestlinks

fn main() {
  pages: List<Text> = ["home", "shop", "thanks"]
  links: List<(Text, Text)> = [("home", "shop"), ("shop", "home"), ("shop", "thanks")]
  frozen: List<Text> = ["home"]

  repair = fewestlinks.repair_directed_named(pages, links, [900, 400, 30], closed: frozen)
  for link in repair.additions {
    Console.print("add {link.from} -> {link.to}")
    if frozen.has(link.from) or frozen.has(link.to) { Console.print("  (needs a frozen page)") }
  }
}
```
This prints:
```
add thanks -> shop
```
New links keep off the closed nodes at both ends, whatever the scores and prices. A closed node's old
links still count, and it's still listed in its group. An entry that isn't a node is refused with
`:unknown_closed_node(index)`, even if the graph needs no repair. A `match` that names every `Problem`
needs an arm for that.

**A closed node still gets a link if no shortest repair can keep off it,** so check the additions as
the example does. Closing nodes never costs you the repair, an extra link or a parallel link. It
happens in two cases:
- All the nodes of a source, a sink, a leaf or an isolated piece are closed.
- A two-way network is just two pieces, each has one open node, and a link between those would be
  parallel.

You then get as few ends at closed nodes as there can be, and prices and scores choose among such
repairs.

## With prices
Each of the four calls has a `_priced` form, which takes a `price` before the optional scores. That's
your function from a new link's two ends to what it would cost, as a `u32`.

| Call | `price` is given |
|-|-|
| `repair_directed_priced(node_count, links, price, scores, closed)` | numbers, `from` and then `to` |
| `repair_undirected_priced(node_count, links, price, scores, closed)` | numbers, the lower first |
| `repair_directed_named_priced(nodes, links, price, scores, closed)` | names, `from` and then `to` |
| `repair_undirected_named_priced(nodes, links, price, scores, closed)` | names, the earlier-listed first |

```stet
import local/fewestlinks

fn meters(a: (Int, Int), b: (Int, Int)) -> u32 {
  u32(((a.0 - b.0).pow(2) + (a.1 - b.1).pow(2)).isqrt())
}

fn main() {
  places: List<Text> = ["hub", "mill", "barn", "gate", "well"]
  spots = Map.of_pairs([
    ("hub", (0, 0)),
    ("mill", (-80, 30)),
    ("barn", (-80, -20)),
    ("gate", (90, 40)),
    ("well", (120, 0)),
  ])

  cables: List<(Text, Text)> = [("hub", "mill"), ("hub", "barn"), ("hub", "gate"), ("hub", "well")]

  plan =
    fewestlinks.repair_undirected_named_priced(places, cables, (a, b) => meters(spots[a], spots[b]))
  for cable in plan.additions { Console.print("add {cable.from} - {cable.to}, {cable.price} m") }
  Console.print("{plan.total_price} m in all")
}
```
This prints:
```
add mill - barn, 50 m
add gate - well, 50 m
100 m in all
```
You get the same groups, count and refusals as without prices. Each addition also has its `price`,
and `total_price` is their sum.

The same ends must always have the same price, and it may be asked for many times. A one-way price
may differ by direction, and a two-way price is only asked for with the earlier-listed node first.
You're never asked the price from a node to itself, nor any price if the graph is refused or already
qualifies.

**If a price wavers, the call may never end,** and nothing detects that. A measured delay would waver.
So remember the first price that you find for each pair:

```stet
import local/fewestlinks

// This stands for a measurement, which can differ each time.
fn delay(_a: Int, _b: Int) -> u32 { u32(100 + Random.below(2)) }

fn main() {
  star = List.filled_by(19, at => (0, at + 1))

  var remembered = Map<(Int, Int), u32>()
  plan = fewestlinks.repair_undirected_priced(20, star, (a, b) => {
    remembered.get_or_insert_by((a, b), () => delay(a, b))
  })

  Console.print("{plan.additions.size} links, {plan.total_price} ms in all")
}
```
This prints `10 links, 1000 ms in all`, or another total up to 1010. The Map holds each pair that's
asked about, which on a large graph can be millions.

**What counts most.** The fewest links come first, then avoiding a parallel link, then keeping off
closed nodes, then a low total price, and only then the scores. The repair never costs more than the
unpriced one with the same nodes closed, and if all prices are equal it is that one. None of these
small changes gives a working repair, with no more parallel links or ends at closed nodes, that costs
less, or costs the same and scores higher:
- Replacing one new link by any other. So a repair of one link is the cheapest such repair.
- Pairing up the four ends of two new two-way links differently.
- Handing round the destinations of two or three new one-way links.

Prices have two limits:
- **A cheaper repair may exist,** which it would take a larger change to reach.
- **A very high price discourages a link, but doesn't forbid it.** You still get that link if the
  fewest links need it, or if no small change gets rid of it. So look at the prices that come back.

## Time and memory
**Without prices, the work is linear.** A million numbered nodes with up to four million links take at
most about 2 seconds, with or without closed nodes.

A graph may have 2^29 nodes and links together, but memory is likely to run out first. Sixteen million
nodes with no links take up to 3 GB, and as many links between two nodes take about 1 GB. A `_named`
repair also holds a copy of a name for each link that ends there, so a long name with many links is
better passed as `Frozen<Text>`.

**With prices, the time depends on the prices, and has no useful bound.** The search starts from the
unpriced repair, and goes round its links until nothing changes. For n nodes and k new links, each
round looks at up to about n² prices, or n² + k³ if the links are one-way. It also searches the graph a
few times for each new link, and may search again for each cheaper change that it tries. Closing nodes
saves time, since the search passes over them.

A cable tree of 2,000 places that needs 220 links takes up to about half a second, and a site of 3,000
pages that needs 300 nearly always takes under a second. A graph that needs thousands of links can
take minutes.

**The slowest repair that we've found at 3,000 pages takes about 5 seconds,** and other prices can take
longer. That site is 300 chains of ten pages. A link costs 0 if it leads to a lower number, 6 if it
leads up by less than ten, and 10 otherwise. It's that slow in either of two forms:
- The middle page of each of the last 150 chains also links to the page 1,500 before it, and
  `3000 - to` is added to each price.
- The inner pages of the first 150 chains have 96,000 more links, each to a random later one of them.

**A priced one-way repair can be much slower above 1,024 new links.** Up to that number, the search
keeps the prices that it looks at most, and takes the best change for each link. Above it, the search
asks for each price again, and takes the first change that saves anything. For example, with the lower
of the two page numbers as the price, 1,024 chains of ten pages took 7 seconds, and 1,025 chains hadn't
finished after a minute.

A priced repair's memory is linear in the graph, except that a one-way repair also takes about a bit
for each pair of new links. That's 2.5 MB for 4,500 links, and 1.25 GB for 100,000. The prices that it
keeps take up to 4 MB.

## What's proved
These rules are proved for every input to `repair_directed` and `repair_undirected`, and none is left
to a check at run time:

- **Every valid graph gets a repair.** Each call ends, and none panics.
- **It's enough.** With the additions, every node reaches every other. If the links are two-way,
  that's still so after the loss of any one, old or new.
- **It's the shortest.** No shorter list of links would do, and the number of additions equals
  `lower_bound()`, which is the count in the table above. A graph that qualifies gets none.
- **The groups are right.** Each listed source, sink, leaf and isolated piece really is one, with all
  of its nodes. None is missing or listed twice, and they're in the order of the graph's nodes.
- **It uses closed nodes as little as it can, but may use some.** No repair of the same size has fewer
  ends at closed nodes. A one-way repair has none if each source and sink has an open node.
- **After that, it scores best.** No repair of the same size, with as few ends at closed nodes, has a
  higher total score. In both of these rules, a two-way repair of three or more nodes is only
  compared with those that have no parallel link.
- **Its links are new.** Each joins two different nodes of the graph, and is flagged exactly when it
  repeats an old link or an earlier addition. Only a two-way network of two nodes gets such a link.
- **A refusal is true.** A call fails exactly when its input is invalid. The input has the fault that
  the `Problem` names, and an index points at the first bad link or closed entry.

The `_named` calls are proved to give that same repair, with each number replaced by its name. They
too end without a panic, and refuse only invalid input, by a `Problem` that's true of it.

The four `_priced` calls are proved to keep these rules, whatever the prices:
- **The repair works, and is the shortest.** It has the unpriced repair's groups and count. Its flags
  are exact, and only a two-way network of two nodes gets a parallel link.
- **The same inputs are refused** as without prices, by a `Problem` that's true of them.
- **It has just as many ends at closed nodes** as the unpriced repair.
- **No small change improves it.** "With prices" lists those changes. A larger one still may.
- **It has the unpriced repair's links, or else costs less.** So it never costs more, and at equal
  prices it is that repair.
- **Each price is yours for that link,** and `total_price` is their sum.
- **Whatever nodes you close, each call ends without a panic,** if your price function always does,
  and never wavers (proved.stet). slow/slips.sh checks that a panic planted in any of the four is caught.

The claims are in fewestlinks.stet and priced_repairs.stet. Their terms are defined in input.stet,
meaning.stet, additions.stet, names.stet and changes.stet, and the lemmas are in proofs/.

### Where the proofs stop
- The priced proofs are for a price function that changes nothing and uses no ports. One that keeps
  a cache is only tested.
- The `_named` calls are proved for names that are Texts or Ints (proved.stet). Other keys run the
  same code. Chars are tested, and test/claims_unpriced.stet proves the two-way call for a record.
- All the proofs assume that memory doesn't run out, and rely on the claims of std, of the graph
  library, which stores each node's links, and of the library of bit sets.
- `stet add` warns of calls of `panic`, guards and loops. They do no harm in a call that's proved above
  to end without a panic, and your program can say `must not panic` and `must terminate`.
- Your own release doesn't repeat the proofs. To rely on one, for your type of key too, put the claim
  on your function that calls the package. Its terms are in `local/fewestlinks` and in its `/meaning`,
  `/additions`, `/names` and `/changes`. The programs test/claims_unpriced.stet, slow/claims_priced.stet
  and slow/claims_closed.stet state the promises that way. `stet prove deps` proves them all again.

## What's only tested
Tests check each of these, but no proof does:
- In an unpriced repair, a tie within a group goes to the first node that wouldn't double a link.
- With no node closed, each of 2,000 random graphs still gets the very links that were recorded for it.
- The order of the closed list doesn't change a repair, and neither does a repeat.
- A two-way repair uses a closed node only in the two cases that "Closing a node" gives.
- Each `Problem` is printed in the right words.
- You're never asked for a price that "With prices" rules out.
- A `_named_priced` call picks the same links as the numbered one would.
- Repairs are fast. Unpriced ones are timed on large graphs of eight shapes. Priced ones are timed on
  twelve shapes at twelve kinds of price, and on some more sites, by number, by name and with closed
  nodes. A graph at the size limit has only been run by hand, with two nodes and one-way self-loops.
- The examples on this page release in a project of their own, and print what's shown. The programs
  that claim each promise release too.

The tests also compare repairs with a slow model that shares nothing with the claims: on every simple
graph of up to four nodes (five if undirected), and on larger random ones. On graphs of up to 16
nodes (12 if directed), a search of the other repairs checks the score. For priced repairs, the model
tries every small change, on those simple graphs and on random ones of up to 14 nodes. With closed
nodes, unpriced repairs are compared with all the others on random graphs of up to six nodes (five if
directed).
