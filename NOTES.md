# Notes

## Open questions
None.

## Rules that must always hold
1. Once a site has made or received a listing's withdrawal, it never again shows that listing or any
   earlier one of the animal, as long as its own clock stays within the stated error. That holds
   after it forgets the withdrawal or a later listing replaces it, even if that one is dropped.
2. Passing a listing along never extends its life.
3. Only the original poster can renew a listing, or list its animal again.
4. No site shows a listing once its own clock has reached the expiry.
5. Every withdrawal can be forgotten, at a time that the site works out for itself.
6. While its clock and the poster's are good, a site shows a live listing that reaches it, unless it
   or a later one was withdrawn or its adoption noted there, and goes on until it expires or is
   withdrawn. But a record of a later listing of the animal displaces it, and the site's staff can
   drop it, until it arrives again.
7. A withdrawal only ever comes from an adoption that someone recorded.
8. A post, renewal, relisting, return or adoption that keeps to the rules is accepted. All but an
   adoption expire at the poster's clock plus the span asked for, which is at most the longest
   lifetime.
9. Once staff record an adoption, their site never shows any listing of that animal made before it,
   even once the note is forgotten, while its clock and the poster's stay within their error.
10. Every note is gone by the deadline that it was made with, and nothing moves that later. A site
    that's down then forgets it as it restarts. A second `adopt` replaces it with a new note.
11. With good clocks, an adoption recorded more than 4 × clock error before a `return` never takes
    down the new stay.
12. A site holds at most one record of an animal, so it never shows it twice at once.
13. A drop changes nothing at any other site, or about any other animal, and never makes a
    withdrawal or a note.
14. After an accepted drop, the site doesn't show the animal until a listing of it arrives again,
    whatever its clock does.
15. With good clocks, an adoption at a site with no record takes down a peer's listing within one
    round trip, if both stay running and linked, and it's still live on reaching that site.
16. Withdrawals that are falling due don't multiply, and are still forgotten on time.

## Other rules
- Any site may record an adoption, even while the poster is unreachable. It ends the animal's
  whole stay, and only a `return` begins another.
- A name is posted once in a scenario, even if that post was refused. Under another name an animal
  is a different one, which no earlier withdrawal or note covers.
- Renewals are capped, or a withdrawal that the poster hasn't heard of could never be forgotten.
- A crash keeps a node's records, notes and marks: each step counts as saved before anything is
  sent.
- Nodes don't lie. Messages are lost, delayed, reordered and replayed, but never forged, and all
  nodes share one policy.
- A poster whose clock jumps far ahead may lose its listing, and can then neither renew nor withdraw
  it, but can list the animal again. Any other site may lose a live listing the same way, until it
  arrives again.
- `adopt` is refused with "it has no such listing" at a poster that has forgotten its listing, and
  anywhere if the post was refused. At a poster that holds a withdrawal, it's refused with "the
  listing was withdrawn".
- Only a withdrawal that the poster held stops a `relist`, and not one that it ignored. An `adopt`
  that the poster refuses changes nothing, so it doesn't stop one either.
- A message is about an earlier or a later listing than the record that the site holds. A site with
  no record, even the poster, never says "it knows of a later listing".
- A message that a site would have ignored without its note is ignored for the same reason, unless
  that reason is a mark. A mark only stops a listing that would otherwise be shown.
- After a drop, any live version of any of the animal's listings can show, even one that's older
  than what was dropped, unless the site made or received the withdrawal of that listing or a later
  one, or a note covers it.
- When a clock's jump or a restart makes both a record and its note due, the record is forgotten
  first, whichever deadline was earlier.
- Showing a listing is a reappearance only if the site made or received its withdrawal or a later
  listing's, or recorded an adoption after it was made. Within one second, the order of the steps
  decides.
- A reappearance's closing line blames the site's own clock if that broke its limit at any time in
  the run, and otherwise the poster's.
- A renewal has to move the expiry later.
- A node refuses a listing that expires more than the longest lifetime plus twice the clock error
  ahead of its own clock.
- A listing that has expired when it arrives, by the node's own clock, isn't kept. So it doesn't
  show if that clock then goes back, until it arrives again.
- A poster never takes its own listing back from the network.
- An expired listing is kept, hidden, for twice the clock error, and can still be withdrawn. If it
  wasn't withdrawn, it shows again when the clock goes back to before its expiry.
- A poster that has already forgotten a listing can't confirm a withdrawal of it. So a late or
  replayed unconfirmed withdrawal is remembered again, until its own deadline.
- Nodes pass news to their linked peers at once, and exchange all their records on a link or a
  restart. They pass on neither expired listings nor withdrawals that are due to be forgotten, and
  README.md has a limit for those that are falling due.
- A node that's down does nothing as its clock moves. When it restarts, it hides, shows again or
  forgets each record according to its clock, before it catches up.
- A step that a node refuses is an event in the report, and the scenario goes on.
- Crashing a node that's down, or cutting a link that isn't there, does nothing. Restarting a node
  that's up just makes it catch up.
- Every node exists from the start of a scenario, wherever its `nodes` line is.
- The report leaves out a peer's message that says only what the node knew already. It does print
  one that's ignored for being about an earlier listing.
