# Reviews

## 2027-01-08, at 1e34406
One bug, which is of speed. I found no wrong answer.

### Bug: a priced repair of a 3,000-page site can take minutes
**Input.** An archive in sections of ten pages, where each page links to the `reach` pages before it.
It has 300 orphans and 300 dead ends. There are no scores, and nothing is closed.

```stet
var links = List<(Int, Int)>()
for page in 0..3000 {
  for older in max(page - reach, 0)..page {
    if page % 10 != 0 and older % 10 != 9 { links.push((page, older)) }
  }
}

repair = fewestlinks.repair_directed_priced(3000, links, (from, to) => u32(max(from - to, 0)))
```

**The right answer** is a repair of 300 links in under ten seconds. The ticket for prices (29f34e2)
asks that of "a site of 3,000 pages with 300 orphans and 300 dead ends", at any price that's quick to
work out. README.md says that such a site takes under 2 seconds, or 8 with 250,000 links on no loop.
It warns that other prices may take longer, but the ticket has no such exception.

**What it did,** in a release build of a user's project:

| Price | `reach` | Links | Time |
|-|-|-|-|
| `max(from - to, 0)`: a link to a newer page is free | 3 | 7,499 | 38 s |
| the same | 10 | 24,264 | 64 s |
| the same | 30 | 72,549 | 215 s |
| the same | 60 | 144,369 | stopped after 7 minutes |
| `(from / 10 - to / 10).abs()`: how many sections apart | 10 | 24,264 | 11 s |
| the same | 60 | 144,369 | 93 s |

Priced by `(from - to).abs()`, the sites of reach 10 and 60 take 0.3 s and 1.9 s. Unpriced, each of
these sites takes under 20 ms. The slow runs of reach 30 and 60 went two at a time on four cores, and
the others alone. Sites whose links go to random older pages also took over 25 s at the first price.

### For the owner to decide
README.md or NOTES.md names each of these, so they aren't counted as bugs. I saw each one.

1. **A closed node can get a link, and nothing in the result says so.**
   `repair_directed(2, [(0, 1)], [], [1])` adds 1→0, out of the frozen page. No repair could avoid
   that, but a caller who doesn't check will edit that page. Do you want a flag, or a refusal?
2. **Avoiding a parallel link outranks a closed node.** Take the two-way triangles 0–1–2 and 3–4–5,
   joined by 2–3, with 0, 1, 4 and 5 closed. It adds 0–3, at a full switch, though a second 2–3 cable
   is as short, works, and would be flagged. Here the ticket's "keep the new links off the closed
   nodes" could have been met.
3. **A low price picks which closed node gets such a link.** In that network, price 2–5 at 1 and the
   rest at 9. It adds 2–5, so closed node 5 gets a link that it didn't have without prices, and 0 loses
   one. That's against the letter of "neither a high score nor a low price ever wins a closed node a
   new link".
4. **The highest price doesn't forbid a link, even among four nodes.** Take four one-way nodes with no
   links. Price 0→1, 1→2, 2→3, 1→0, 2→1, 3→2 and 0→3 at 1, and the rest at 4,294,967,295. It proposes
   the ring 0→1→2→3→0 for 4,294,967,298, though the reverse ring costs 4.
5. **Cables that are listed from both ends look safe.** For the line 0–1–2, given as
   `[(0, 1), (1, 0), (1, 2), (2, 1)]`, it adds nothing. You settled this, but each switch's list of
   neighbors has just that form.
6. **One node can get every new link.** A page that leads to 1,000 dead ends gets all 1,000 links back.
   A switch with one port left can only be open or closed.

### What I tried
- All eight calls, from a project of their own, on 30,000 random graphs of up to 21 nodes, against a
  separate model in Python. They had ties, extreme scores and prices, self-loops, repeated links, and
  from none to all of their nodes closed. The model tried every small change of each priced repair,
  and every rival of about 32,000 unpriced ones. Nothing differed.
- In the same runs, what's only tested: names give the same links as numbers, the closed list's order
  and repeats change nothing, a bad closed entry gets the right index, no forbidden price is asked for,
  and a closed node is used in just README.md's two cases. All held.
- A million nodes in four shapes, by number, by Ints that differ only in their high bits and by long
  Texts, with none, half and all closed. Both kinds together took at most 2.3 s, and closing half added
  at most 40%. Node counts over the limit are refused.
- 720 priced repairs of the ticket's sizes, at 16 kinds of price. Every cable tree took under 0.3 s,
  and sites with about one link a page under 6 s. Sites with more links and no loops gave the bug.
- README.md's list of what's proved, against the claims. That a priced call ends without a panic is
  only claimed with no node closed, since proved.stet never passes `closed`. In a scratch copy, I made
  `repair_directed_priced` panic on a closed list of 77 entries, and `price_by_number` was still proved.
  The same slip on 77 scores was caught. I saw no such panic in the real code.
