# Notes

## Open questions about the spec
- **How much does a preference count?** SPEC.md says only that preferred endpoints are favored. Here
  the fewest links come first, then avoiding a parallel link, and only then preference. So a less
  preferred node is used where the favorite would mean a second link beside an existing one.
- **Do two links between the same nodes protect each other?** Here they do, as two cables would. So
  an undirected link that's listed once in each direction counts as two.

## Rules that must always hold
1. After I add the proposed one-way links, every node can reach every other.
2. After I add the proposed two-way links, my network is connected, and stays so when any one link
   is lost, whether old or new.
3. No shorter list of links would do, and the count that I'm given equals the number proposed.
4. If my graph already qualifies, I'm told to add nothing.
5. Every proposed link joins two different nodes of my graph.
6. A proposed link is flagged exactly when it repeats one of my links or an earlier proposal.
7. No other repair that's as short, and as free of parallel links, has endpoints that I like more.
8. Every listed source, sink, leaf and isolated piece really is one, and none is left out.
9. Only a two-way network of two nodes is given a parallel link.
10. Every valid graph gets a repair, and no call panics or runs forever.
11. If I'm refused, my input has the fault that I'm told of, and an index points at the first bad
    link or the first repeated name.
12. With names, I get the same repair as I would by numbering my nodes in the order that I list them.

## Other rules
- A graph of no nodes or of one node already qualifies.
- Self-loops and repeated links are accepted. A self-loop never helps.
- Scores can be negative. Within a group of nodes, a tie goes to the node that's listed first,
  unless that would double a link.
- Nothing limits how many new links meet at one node, so a favorite may get many.
- If input has several kinds of fault, which of them is reported isn't promised.
- The groups, and the nodes in each, are in the order of the graph's nodes. The additions are in no
  promised order, but the same input always gives the same repair.
