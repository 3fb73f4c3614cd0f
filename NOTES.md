# Notes

## Open questions about the spec
None.

## Rules that must always hold
All but rules 7 and 18 hold for priced repairs too, whatever my prices.

1. After I add the proposed one-way links, every node can reach every other.
2. After I add the proposed two-way links, my network is connected, and stays so when any one link
   is lost, whether old or new.
3. No shorter list of links would do, and the count that I'm given equals the number proposed.
4. If my graph already qualifies, I'm told to add nothing.
5. Every proposed link joins two different nodes of my graph.
6. A proposed link is flagged exactly when it repeats one of my links or an earlier proposal.
7. Without prices, no other repair that's as short, as free of parallel links, and with as few ends
   at closed nodes, has endpoints that I like more.
8. Every listed source, sink, leaf and isolated piece really is one, and none is left out.
9. Only a two-way network of two nodes is given a parallel link.
10. Every valid graph gets a repair, and no call panics or runs forever, whatever nodes I close,
    unless my own way to work out a price does, or gives the same ends different prices.
11. If I'm refused, my input has the fault that I'm told of, and an index points at the first bad
    link, the first repeated name or the first closed entry that isn't a node.
12. With names, I get the same repair as I would by numbering my nodes in the order that I list them.
13. No small change improves my priced repair. A change counts only if it leaves a working repair
    with no more parallel links and no more ends at closed nodes, and it improves one if it lowers
    the total price, or keeps that and raises the total score. The small changes are to replace one
    new link by any other, to pair up the ends of two new two-way links differently, and to hand
    round the destinations of two or three new one-way links.
14. My priced repair never costs more than the unpriced one with the same nodes closed. If all prices
    are equal, it is that one.
15. Each price that I'm shown is my price for that link, and the total is their sum.
16. I'm never asked the price from a node to itself, nor a two-way price with the later-listed node
    first, nor any price when my graph is refused or already qualifies.
17. Whatever my scores and prices, no other repair that's as short, and as free of parallel links,
    has fewer ends at closed nodes. So if any such repair keeps off them, mine does.
18. If I close no node, I get the unpriced answer that I got before nodes could be closed. A priced
    repair may become another that keeps these rules, but only if speed needs it.
19. The order of my closed list doesn't matter, and neither does a repeat. An entry that isn't a node
    is refused, even if my graph already qualifies.

## Other rules
- The fewest links come first, then avoiding a parallel link, then keeping off closed nodes, then a
  low total price if I give prices, and only then preference.
- Where no shortest repair that avoids parallel links keeps off the closed nodes, I get the fewest
  ends at closed nodes, and no refusal or flag. Prices and scores choose among those repairs.
- Two links between the same nodes protect each other, as two cables would. So a two-way link that's
  listed once in each direction counts as two.
- A graph of no nodes or of one node already qualifies.
- Self-loops and repeated links are accepted. A self-loop never helps.
- Scores can be negative. In an unpriced repair, a tie among a group's open nodes, or among its
  closed ones, goes to the node that's listed first, unless that would double a link. Which of
  several equally good priced repairs I get isn't promised.
- I may be asked the same price many times, and the price of a link that isn't proposed, that my
  graph has already, or that ends at a closed node. But no link that I'm asked about has more ends
  at closed nodes than my whole repair.
- Nothing limits how many new links meet at one node, so a favorite may get many.
- If input has several kinds of fault, which of them is reported isn't promised.
- The groups, and the nodes in each, are in the order of the graph's nodes. The additions are in no
  promised order, but the same input always gives the same repair.
