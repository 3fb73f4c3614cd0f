# Reviews

## 2027-01-08, at 1e34406
One bug, which is of speed. I found no wrong answer.

### Bug: a priced repair of a 3,000-page site can take minutes
**Input.** An archive in sections of ten pages, where each page links to the `reach` pages before it.
It has 300 orphans and 300 dead ends. There are no scores, and nothing is closed.

```stet
var links = List<(Int, Int)>()
for page in 0..3000 {
  for older in max(page - reach, 0)..page {
    if page % 10 != 0 and older % 10 != 9 { links.push((page, older)) }
  }
}

repair = fewestlinks.repair_directed_priced(3000, links, (from, to) => u32(max(from - to, 0)))
```

**The right answer** is a repair of 300 links in under ten seconds. The ticket for prices (29f34e2)
asks that of "a site of 3,000 pages with 300 orphans and 300 dead ends", at any price that's quick to
work out. README.md says that such a site takes under 2 seconds, or 8 with 250,000 links on no loop.
It warns that other prices may take longer, but the ticket has no such exception.

**What it did,** in a release build of a user's project:

| Price | `reach` | Links | Time |
|-|-|-|-|
| `max(from - to, 0)`: a link to a newer page is free | 3 | 7,499 | 38 s |
| the same | 10 | 24,264 | 64 s |
| the same | 30 | 72,549 | 215 s |
| the same | 60 | 144,369 | stopped after 7 minutes |
| `(from / 10 - to / 10).abs()`: how many sections apart | 10 | 24,264 | 11 s |
| the same | 60 | 144,369 | 93 s |

Priced by `(from - to).abs()`, the sites of reach 10 and 60 take 0.3 s and 1.9 s. Unpriced, each of
these sites takes under 20 ms. The slow runs of reach 30 and 60 went two at a time on four cores, and
the others alone. Sites whose links go to random older pages also took over 25 s at the first price.

### For the owner to decide
README.md or NOTES.md names each of these, so they aren't counted as bugs. I saw each one.

1. **A closed node can get a link, and nothing in the result says so.**
   `repair_directed(2, [(0, 1)], [], [1])` adds 1→0, out of the frozen page. No repair could avoid
   that, but a caller who doesn't check will edit that page. Do you want a flag, or a refusal?
2. **Avoiding a parallel link outranks a closed node.** Take the two-way triangles 0–1–2 and 3–4–5,
   joined by 2–3, with 0, 1, 4 and 5 closed. It adds 0–3, at a full switch, though a second 2–3 cable
   is as short, works, and would be flagged. Here the ticket's "keep the new links off the closed
   nodes" could have been met.
3. **A low price picks which closed node gets such a link.** In that network, price 2–5 at 1 and the
   rest at 9. It adds 2–5, so closed node 5 gets a link that it didn't have without prices, and 0 loses
   one. That's against the letter of "neither a high score nor a low price ever wins a closed node a
   new link".
4. **The highest price doesn't forbid a link, even among four nodes.** Take four one-way nodes with no
   links. Price 0→1, 1→2, 2→3, 1→0, 2→1, 3→2 and 0→3 at 1, and the rest at 4,294,967,295. It proposes
   the ring 0→1→2→3→0 for 4,294,967,298, though the reverse ring costs 4.
5. **Cables that are listed from both ends look safe.** For the line 0–1–2, given as
   `[(0, 1), (1, 0), (1, 2), (2, 1)]`, it adds nothing. You settled this, but each switch's list of
   neighbors has just that form.
6. **One node can get every new link.** A page that leads to 1,000 dead ends gets all 1,000 links back.
   A switch with one port left can only be open or closed.

### What I tried
- All eight calls, from a project of their own, on 30,000 random graphs of up to 21 nodes, against a
  separate model in Python. They had ties, extreme scores and prices, self-loops, repeated links, and
  from none to all of their nodes closed. The model tried every small change of each priced repair,
  and every rival of about 32,000 unpriced ones. Nothing differed.
- In the same runs, what's only tested: names give the same links as numbers, the closed list's order
  and repeats change nothing, a bad closed entry gets the right index, no forbidden price is asked for,
  and a closed node is used in just README.md's two cases. All held.
- A million nodes in four shapes, by number, by Ints that differ only in their high bits and by long
  Texts, with none, half and all closed. Both kinds together took at most 2.3 s, and closing half added
  at most 40%. Node counts over the limit are refused.
- 720 priced repairs of the ticket's sizes, at 16 kinds of price. Every cable tree took under 0.3 s,
  and sites with about one link a page under 6 s. Sites with more links and no loops gave the bug.
- README.md's list of what's proved, against the claims. That a priced call ends without a panic is
  only claimed with no node closed, since proved.stet never passes `closed`. In a scratch copy, I made
  `repair_directed_priced` panic on a closed list of 77 entries, and `price_by_number` was still proved.
  The same slip on 77 scores was caught. I saw no such panic in the real code.

## 2027-01-08, a second review, at c75c9bc
One bug, a small one of speed, and again no wrong answer. The code hasn't changed since the review
above, so that one's bug is still open, and is the worse of the two.

### Bug: by name, a priced repair of a site with only 2,700 links takes over ten seconds
This may be the bug above in another form, but it needs less than one link a page. So try a fix on both.

**Input.** An archive of 300 separate sections, each a chain of ten pages, so it has 300 orphans and
300 dead ends. The price is the date of the older page, looked up in a Map as in README.md's example.

```stet
pages: List<Text> =
  List.filled_by(3000, at => "https://example.org/archive/section-{at / 10}/page-{at}.html")
day = Map.of_pairs(List.filled_by(3000, at => (pages[at], at)))
var links = List<(Text, Text)>()
for at in 0..3000 {
  if at % 10 != 9 { links.push((pages[at], pages[at + 1])) }
}

repair = fewestlinks.repair_directed_named_priced(pages, links, (a, b) => u32(min(day[a], day[b])))
```

**The right answer** is a repair in under ten seconds, as the ticket for prices (29f34e2) asks of such
a site, by number or by name. README.md says under 2 seconds.

**What it did,** in a release build of a user's project, running alone:

| Price | By name | By number |
|-|-|-|
| `min(day[a], day[b])` | 9.8 to 13.8 s, and over ten in four runs of five | 5 to 6 s |
| `3000 - (day[a] - day[b]).abs()`: farther is cheaper | 11.7 to 15.5 s in four runs | 6 s |
| `(day[a] - day[b]).abs()`, to compare | 0.05 s | |

By number, the first price was asked for 194 million times, for 90,000 different links. With 6,000
pages, that call took 52 s, beside two other runs on four cores.

### For the owner to decide
These aren't counted as bugs, since README.md or a ticket allows each. I saw each one.

1. **A plan of five places can get four times the cable that it needs.** Put places 0 to 4 at (50, 90),
   (180, 30), (80, 90), (70, 100) and (170, 40), with cables 0–1, 1–2, 1–3 and 2–4, priced by distance.
   It adds 2–3 and 0–4, for 144 m, though 0–3 and 1–4 work for 36 m. Of about 3,000 random trees of
   five to eight places, 9% missed the cheapest repair, and 3% by over a quarter. Of about 1,900
   one-way trees, it was 26% and 5%. Do you want the cheapest when there are only two or three links?
2. **Closing nodes saves a priced repair no time.** Take two one-way rings of equal size, with a link
   from one to the other, and close all but five pages of each. One link is needed, and only 25 keep
   off the closed pages. By name, at the third price above, 20,000 pages took 9 s and 200 million
   prices, and I stopped 100,000 pages after 4 minutes. Unpriced, those take 0.1 s.
3. **A price that wavers can hang the call.** README.md forbids such a price, but doesn't say what
   happens, and a measured delay would be one. For a two-way star of 10 nodes, at a random 100 or 101
   each time, it asked for 230 million prices. I stopped a star of 20 after 2 minutes.
4. **A price function can't fail.** The compiler refuses one that does. If a quote can't be looked up,
   the function has to panic or make up a price, and the highest price doesn't forbid the link.

### What I tried
- The four `_named` calls against the numbered ones, with closed nodes, on 2,000 graphs for each of ten
  types of name: Text, `Frozen<Text>`, bytes, a record, a variant, an optional, Bool, i128, an array and
  a tuple. The Texts were empty, had a NUL, or differed only in case or in how an accent is written.
  Nothing differed, and a repeated name got the right index.
- Price functions that keep a cache, read the clock or call the package again, in four tasks at once.
  They gave the same repairs as a plain one.
- A caller built as a library for JavaScript, Wasm and Python. All three agreed on 3,000 small graphs
  with extreme scores and large prices, and on two unpriced ones of a million nodes, one of them a path.
- Today's package against the one from before nodes could be closed (d5b7817). The four numbered calls
  gave the same links on 20,000 graphs of up to 80 nodes, and their best times were within 8%.
- On 60,000 unpriced repairs with closed nodes and many ties: a tie goes to the first node, self-loops
  and rescaled scores change nothing, a repaired graph needs no link, and one that lacks a link needs one.
- About 3,400 timed priced repairs, at up to 35 kinds of price, by number and by name. Every cable tree
  took about half a second or less, and 2,000 places with no cables at most 6 s. Closing half or nearly
  all of a site at most doubled its time. A site of 10,000 pages that needs 1,000 links took 57 s at
  the price `from * to`, where README.md's figure for a larger one is 12 s.
