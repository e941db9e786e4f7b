# Reviews

## 2027-01-07: independent review

Tried, on the built program: the largest settings, a million renewals, odd names and line endings,
an empty scenario, a full disk, a folder and a pipe as input, and many nodes, listings and clock
changes. A throwaway checker read the reports of 15,000 random scenarios, a third with broken
clocks. It looked for reappearances on good clocks, changed expiries, renewals by others, wrong exit
codes and records that are never forgotten, and found none. Both bugs are about time.

### Bugs, both since fixed
1. **Many sites take minutes.** Link 1,000 sites to a hub, give each its own delay and clock, and
   post 10,000 listings, one every 3h. That took 131 s. With 10,000 sites and 200 listings it took
   218 s, for a fifth of the deliveries. Each should take seconds: 100 sites get through 100,000
   deliveries in 0.2 s, and a delivery concerns only one site.
2. **Drifting clocks take minutes.** Post 20,000 listings on a ring of ten sites, and move each
   clock by a few seconds every 10m for 14d. That took 76 s. It should take about as long as it does
   without the `clock` lines, 0.4 s, since they change almost nothing.

### For the owner to decide
Each of these was tried. The spec doesn't rule any of them out. The owner has since had the first
mended, along with `#` inside a word and bare CR line endings, and the rest stay as built.

- **A site that's been cut off for weeks can't record an adoption.** Its copy expires and is
  forgotten, while the poster renews. `adopt` is then refused with "it has no such listing", and
  when the link returns, that same site shows the adopted animal. It could instead remember the
  adoption for as long as any listing can last.
- **A poster whose clock jumps far ahead loses its own listing for good.** After `clock shelter
  +20d` and `clock shelter 0s` it can't renew or withdraw it, and won't take it back from its
  partners. They show it until it expires, unless one of them records the adoption.
- **An animal's name can be posted only once,** even if that post was refused because the node was
  down, or its renewals have run out. A second `post` makes the whole scenario unreadable. Under
  another name it's a new listing, which no earlier withdrawal covers.
- **Any site's adoption is final.** The poster can't undo a partner's mistake, except by a new post.
- **A dense network is costly,** since every node relays to every peer, and a `wait` holds all its
  events in memory. 200 sites that are all linked to each other, with 200 listings that are all
  adopted, took 57 s and 4 GB.
- **Small things in scenarios.** `post a Rex#2 3d` posts Rex for 14d, since `#` starts a comment
  even inside a word. A file with bare CR line endings is one line, so if it starts with a comment,
  it runs as an empty scenario and exits with 0. A node is listed by a `show` that comes before its
  `nodes` line. A node's name in wide characters, such as 東京, shifts the events' columns.
