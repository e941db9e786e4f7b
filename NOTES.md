# Notes

## Open questions
- **Who may record an adoption?** The spec keeps only renewal for the poster. So any node that holds
  a listing may withdraw it, even while its poster is unreachable and goes on renewing.
- **Should a site be able to record an adoption once its own copy is gone?** It's refused. So a site
  that was cut off until its copy expired can get a renewal later, and show an animal that its own
  staff know was adopted. It could instead remember the adoption for as long as any listing can
  last.
- **Can an animal be posted twice?** Not under one name in a scenario, even if the first post was
  refused. Under another name it's a new listing, which no earlier withdrawal covers.
- **What are the renewal rules?** A listing can be renewed a fixed number of times, only before it
  expires, and for at most the longest lifetime from that moment. Without a fixed number, a
  withdrawal that the poster hasn't heard of could never be forgotten.
- **What survives a crash?** All that the node has recorded: each step counts as saved before
  anything is sent. A lost disk isn't simulated.
- **Can a node lie?** No. Messages are lost, delayed, reordered and replayed, but never forged, and
  all nodes share one policy. A real network would need posters to sign their listings.
- **Does rule 6 hold when a clock breaks its limit?** Not always. A site turns away a listing that
  seems to last too long, and a clock that jumps far ahead makes it forget one that's still live.
  A poster that forgets its own listing that way can no longer renew or withdraw it. The spec
  promises nothing for such clocks, so these stay.

## Rules that must always hold
1. Once a site has heard that an animal was adopted, it never shows that listing again, even after
   it forgets the withdrawal, as long as its clock stays within the stated error.
2. Passing a listing along never extends its life.
3. Only the original poster can renew a listing.
4. No site shows a listing once its own clock has reached the expiry.
5. Every withdrawal can be forgotten, at a time that the site works out for itself.
6. A live listing that reaches a site is shown there, unless it was withdrawn, and stays shown until
   it expires or is withdrawn.
7. A withdrawal only ever comes from an adoption that someone recorded.
8. A post, renewal or adoption that keeps to the rules is accepted. A post or a renewal expires at
   the poster's clock plus the span asked for, which is at most the longest lifetime.

## Other rules
- A renewal has to move the expiry later.
- A node refuses a listing that expires more than the longest lifetime plus twice the clock error
  ahead of its own clock.
- A listing that has expired when it arrives, by the node's own clock, isn't kept. So it doesn't
  show if that clock then goes back, until it arrives again.
- A poster never takes its own listing back from the network.
- An expired listing is kept, hidden, for twice the clock error, and can still be withdrawn. If it
  wasn't withdrawn, it shows again when the clock goes back to before its expiry.
- A poster that has already forgotten a listing can't confirm a withdrawal of it. So a late or
  replayed unconfirmed withdrawal is remembered again, until its own deadline.
- Nodes pass news to their linked peers at once, and exchange all their records on a link or a
  restart. They pass on neither expired listings nor withdrawals that are due to be forgotten.
- A node that's down does nothing as its clock moves. When it restarts, it hides, shows again or
  forgets each record according to its clock, before it catches up.
- A step that a node refuses is an event in the report, and the scenario goes on.
- Crashing a node that's down, or cutting a link that isn't there, does nothing. Restarting a node
  that's up just makes it catch up.
- Every node exists from the start of a scenario, wherever its `nodes` line is.
- The report leaves out a peer's message that says only what the node knew already.
