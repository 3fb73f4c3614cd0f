# Notes

## Open questions about the spec
None.

## Rules that must always hold
These hold for priced repairs too, whatever my prices.

1. After I add the proposed one-way links, every node can reach every other.
2. After I add the proposed two-way links, my network is connected, and stays so when any one link
   is lost, whether old or new.
3. No shorter list of links would do, so a graph that already qualifies gets none. The count that
   I'm given equals the number proposed.
4. Every listed source, sink, leaf and isolated piece really is one, and none is left out.
5. Every proposed link joins two different nodes of my graph.
6. A proposed link is flagged exactly when it repeats one of my links or an earlier proposal. Only a
   two-way network of two nodes is given such a parallel link.
7. The fewest links come first, then avoiding a parallel link, then keeping off closed nodes, then a
   low total price if I give prices, and only then my scores. So no other repair that's as short, and
   as free of parallel links, has fewer ends at closed nodes. If they all have some, I get one with
   the fewest, and no refusal or flag. Without prices, none with as few such ends scores higher.
8. No small change improves my priced repair. A change counts only if it leaves a working repair
   with no more parallel links and no more ends at closed nodes, and it improves one if it lowers
   the total price, or keeps that and raises the total score. The small changes are to replace one
   new link by any other, to pair up the ends of two new two-way links differently, and to hand
   round the destinations of two or three new one-way links.
9. My priced repair never costs more than the unpriced one with the same nodes closed. If all prices
   are equal, it is that one.
10. Each price that I'm shown is my price for that link, and the total is their sum.
11. I'm never asked the price from a node to itself, nor a two-way price with the later-listed node
    first, nor any price when my graph is refused or already qualifies.
12. Every valid graph gets a repair, and no call panics or runs forever, whatever nodes I close,
    unless my own way to work out a price does, or gives the same ends different prices.
13. Invalid input is refused, even if my graph already qualifies. It has the fault that I'm told of,
    and an index points at the first bad link, the first repeated name or the first closed entry that
    isn't a node.
14. With names, I get the same repair as I would by numbering my nodes in the order that I list them.
15. The order of my closed list doesn't matter, and neither does a repeat.

## Other rules
- A graph of no nodes or of one node already qualifies.
- Self-loops and repeated links are accepted. A self-loop never helps.
- Scores can be negative.
- I may be asked the price of a link that isn't proposed, that my graph has already, or that ends at
  a closed node. But no link that I'm asked about has more ends at closed nodes than my whole repair.
- Nothing limits how many new links meet at one node, so a favorite may get many.
- If input has several kinds of fault, which of them is reported isn't promised.
- The same input always gives the same repair. But the additions are in no promised order, and which
  of several equally good priced repairs I get isn't promised.
- In an unpriced repair, a tie among a group's open nodes, or among its closed ones, goes to the node
  that's listed first, unless that would double a link.
