# Reviews

## 2027-01-07: independent review

Tried, on the built program: the largest settings, a million renewals, odd names and line endings,
an empty scenario, a full disk, a folder and a pipe as input, and many nodes, listings and clock
changes. A throwaway checker read the reports of 15,000 random scenarios, a third with broken
clocks. It looked for reappearances on good clocks, changed expiries, renewals by others, wrong exit
codes and records that are never forgotten, and found none. Both bugs are about time.

### Bugs, both since fixed
1. **Many sites take minutes.** Link 1,000 sites to a hub, give each its own delay and clock, and
   post 10,000 listings, one every 3h. That took 131 s. With 10,000 sites and 200 listings it took
   218 s, for a fifth of the deliveries. Each should take seconds: 100 sites get through 100,000
   deliveries in 0.2 s, and a delivery concerns only one site.
2. **Drifting clocks take minutes.** Post 20,000 listings on a ring of ten sites, and move each
   clock by a few seconds every 10m for 14d. That took 76 s. It should take about as long as it does
   without the `clock` lines, 0.4 s, since they change almost nothing.

### For the owner to decide
Each of these was tried. The spec doesn't rule any of them out. The owner has since had the first
mended, along with `#` inside a word and bare CR line endings, and the rest stay as built.

- **A site that's been cut off for weeks can't record an adoption.** Its copy expires and is
  forgotten, while the poster renews. `adopt` is then refused with "it has no such listing", and
  when the link returns, that same site shows the adopted animal. It could instead remember the
  adoption for as long as any listing can last.
- **A poster whose clock jumps far ahead loses its own listing for good.** After `clock shelter
  +20d` and `clock shelter 0s` it can't renew or withdraw it, and won't take it back from its
  partners. They show it until it expires, unless one of them records the adoption.
- **An animal's name can be posted only once,** even if that post was refused because the node was
  down, or its renewals have run out. A second `post` makes the whole scenario unreadable. Under
  another name it's a new listing, which no earlier withdrawal covers.
- **Any site's adoption is final.** The poster can't undo a partner's mistake, except by a new post.
- **A dense network is costly,** since every node relays to every peer, and a `wait` holds all its
  events in memory. 200 sites that are all linked to each other, with 200 listings that are all
  adopted, took 57 s and 4 GB.
- **Small things in scenarios.** `post a Rex#2 3d` posts Rex for 14d, since `#` starts a comment
  even inside a word. A file with bare CR line endings is one line, so if it starts with a comment,
  it runs as an empty scenario and exits with 0. A node is listed by a `show` that comes before its
  `nodes` line. A node's name in wide characters, such as 東京, shifts the events' columns.

## 2027-01-08: review after notes, relistings and drops

Tried, on the built program: the 24 given cases, the largest settings, names that look like commands
or listing numbers, a file cut short or reached through a link, and a report as input. Drops, marks,
notes and returns in bulk, up to two million lines, each took under 3 s. A throwaway model agreed
with every event, `show` and exit code of 30,000 random scenarios that use every command, a third
with broken clocks. With good clocks nothing reappeared, and the sites agreed once the network
healed. No wrong answer was found. The one bug is about time.

### Bug
1. **One animal on 31 sites takes minutes, with good clocks.** Thirty cut-off partners each record
   Rex's adoption, each holding a different renewal, and their clocks are a minute apart. They're
   all linked to each other just as those withdrawals fall due:

       awk -v n=30 'BEGIN {
         print "renewals " n "\nnodes s\npost s Rex"
         for (i = 0; i < n; i++) {
           print "nodes p" i "\nclock p" i, "-" i "m\nlink s p" i "\ncut s p" i
           print "adopt p" i, "Rex\nwait 13d23h59m\nrenew s Rex"
         }
         print "wait 14d1h" 59 + n "m"
         for (i = 0; i < n; i++) for (j = 0; j < i; j++)
           print "link p" i, "p" j, (i * j + i + j) % 4 "s"
         for (i = 0; i < 100; i++) print "wait 1s"
       }' | tmp/main run - --quiet

   These 749 lines took 65 s. With n=26 they took 5 s, with n=32 124 s, and n=34 was stopped after
   three minutes. Ending with one `wait 1d` instead, n=30 was stopped at 25 s and 4.5 GB. The report
   has sites getting and forgetting the same withdrawals over and over: 456,226 `gets` for n=26.

   It should take well under a second, as it does when they're linked an hour earlier (`14d0h`).
   README.md says that the cost grows with links times listings, and here are 435 links and one
   listing. The input is allowed, but it was built to hit this. Seven like it with random clocks and
   delays ran at once, and so did those with the default 3 renewals.

### For the owner to decide
Each of these was tried, and follows the tickets. The scenarios begin with `nodes s p`, `link s p`
and `post s Rex`.

- **An adoption after a drop tells nobody, even with the link up.** That's the natural order when a
  hold goes through. After `drop p Rex` and `adopt p Rex`, p has only a note, so s shows Rex for all
  14 days, unless a renewal or catching up happens to bring p the listing. Without the drop, s takes
  him down at once.
- **An adoption can be lost for good.** Cut the link, `adopt p Rex`, `relist s Rex` on day 50 and
  link again on day 57. Both sites show Rex, and the report says that nothing reappeared.
- **A poster can't record an adoption once it has forgotten its listing.** On day 15 `adopt s Rex`
  is refused, and `relist s Rex` then shows him everywhere. The last ticket settled this as it is.
- **A return soon after an adoption can be undone weeks later.** If a cut-off p adopts Rex, and s
  returns him an hour later, p withdraws his current listing everywhere when they link on day 50.
- **After a drop, a listing from a stay that ended can show.** s relists Rex, adopts Rex (2) and
  returns him, and p hears all that and drops Rex (3). A slow copy of the first listing then shows
  at p, although p received that stay's withdrawal.
- **A drop may not last, even while the poster is unreachable.** A neighbor's restart sends p its
  copy back at once. And if p's copy has lapsed, the drop is refused, and Rex shows when it relinks.
- **Listing an animal with a clock far ahead locks it out for as long.** After `clock s +365d`,
  `relist s Rex` and `clock s 0s`, partners refuse that listing as too long, and s refuses every
  `relist` and `return` for a year. Only a post under another name gets him back on their sites.
- **A quick return can't be for a short span.** If s adopts Rex at once, `return s Rex 7d` on day 2
  is refused with "the listing already lasts that long", although no site shows him.

## 2027-01-08: another review of the same code

**No new bug was found.** The last review's model could have shared a misreading with the code, so
this one used none. Tried, on the built program:

- **The program against itself,** on 9,000 random scenarios that use every command, with many ties,
  and a third with broken clocks. Nothing else changed when waits were cut into seconds, a `show`
  followed each step, the other animals were left out, or all spans were multiplied by 999,983.
  Every `show` agreed with the events before it, and no running site held anything overdue.
  `--quiet` left out only what it should.
- **Neighbors agreeing, with no final healing,** on 100,000 scenarios with good clocks. Once all
  messages had arrived, a listing with over an hour left that showed at one site showed at each
  running site linked to it. The only exceptions were in scenarios with a `drop`.
- **`generate` and the command line:** the limits of each option, and 100,000 days on 2 to 1,000
  nodes, which each ran in under 5 s. A `show` on each of those days, on 4 nodes, took 6 s.
- **Signals and pipes:** a signal while reading or running, a closed input, and pipes that stall for
  70 s in either direction. None gave a false all-clear, and the stalls lost nothing.
- **Text and shapes:** malformed spans, emoji, Persian and invisible names, Latin-1, and a chain and
  a star of 200,000 sites, which each took under a second.

The last review's bug is still open. Its command with n=26 took 4 s. It printed 331,060 `gets` each
time, and not the 456,226 given above. I didn't find out why those differ.

### For the owner to decide
Each of these was tried, and follows the tickets. The scenarios begin with `nodes s h p`,
`link s h`, `link h p` and `post s Rex`.

- **A relay's bad clock keeps an adopted animal up at good sites.** After `clock h +20d`,
  `adopt s Rex` and `clock h 0s`, h has ignored the withdrawal as too old, and nobody sends it
  again. With every link up, p still shows Rex 12 days later. The exit code is 0.
- **A poster's clock that's three hours fast for a moment loses a renewal.** On day 13, take
  `clock s +3h`, `renew s Rex` and `clock s 0s`. h refuses the renewal as too long, though it would
  take it an hour later. So Rex goes from h and p on day 14, while s shows him until day 27.
- **A withdrawal has no such limit.** After `clock s +3650d`, `post s Tofu`, `adopt s Tofu` and
  `clock s 0s`, h and p keep the withdrawal for ten years, although their own clocks are good.
- **A drop can lose another site's adoption.** Take `cut h p` and `adopt p Rex`, and on day 50
  `relist s Rex` and `link h p 7d`. The late withdrawal takes Rex down at h and s on day 57. But if
  h has dropped its copy, it ignores the withdrawal, and s never hears.
- **Late paperwork undoes a return.** s adopts Rex at once, and returns him on day 3. If p's staff
  record that first adoption on day 4, the new stay is withdrawn everywhere.
- **The all-clear doesn't mention messages that are still on their way.** With just `nodes s p`,
  `link s p 1d`, `post s Rex`, `adopt p Rex`, `clock p +100d` and `clock p 0s`, the exit code is 0.
  Add `wait 1d`, and it's 1. A `replay` of an animal that was never sent is silent too.
- **A flaky link costs more than README.md's "links times listings".** Each `link` sends everything
  again. One link with 20,000 listings, which comes back every ten minutes for 13 days, took 19 s.
- **Pasted text can change a scenario without warning.** With a no-break space before the span,
  `post s Tofu 3d` posts an animal called "Tofu 3d" for 14 days. `Zoë` with a combining accent is a
  different animal from `Zoë` without one, and both can be posted.
- **README.md's `--seed 7 --broken-clocks` example shows no reappearance.** About half of all seeds
  do (147 of the first 300), such as 3 and 5.
