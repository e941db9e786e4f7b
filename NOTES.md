# Notes

## Open questions
None.

## Rules that must always hold
1. Once a site has made or received a listing's withdrawal, it never again shows that listing or any
   earlier one of the animal, as long as its own clock stays within the stated error. That holds
   after it forgets the withdrawal or a later listing replaces it, even if that one is dropped.
2. Once staff record an adoption, their site never shows any listing of that animal made before it,
   even once the note is forgotten, while its clock and the poster's stay within their error.
3. Only the original poster can renew a listing, or list its animal again. Passing a listing along
   never extends its life, and no site shows it once its own clock has reached the expiry.
4. Every withdrawal and note is forgotten on time, at a deadline that the site works out for itself,
   or as it restarts if it was down then. Nothing moves a note's deadline later, though a second
   `adopt` replaces it with a new note.
5. While its clock and the poster's are good, a site shows a live listing that reaches it, unless it
   or a later one was withdrawn or its adoption noted there, and goes on until it expires or is
   withdrawn. But a record of a later listing of the animal displaces it, and the site's staff can
   drop it, until it arrives again.
6. A withdrawal only ever comes from an adoption that someone recorded. With good clocks, one
   recorded more than 4 × clock error before a `return` never takes down the new stay.
7. A post, renewal, relisting, return or adoption that keeps to the rules is accepted. All but an
   adoption expire at the poster's clock plus the span asked for, which is at most the longest
   lifetime.
8. A site holds at most one record of an animal, so it never shows it twice at once.
9. After an accepted drop, the site doesn't show the animal until a listing of it arrives again,
   whatever its clock does. A drop changes nothing at any other site, or about any other animal, and
   never makes a withdrawal or a note.
10. With good clocks, an adoption at a site with no record takes down a peer's listing within one
    round trip, if both stay running and linked, and it's still live on reaching that site.
11. Withdrawals that are falling due don't multiply.

## Other rules
- A post that's refused still uses up its animal's name.
- `adopt` is refused with "it has no such listing" at a poster that has forgotten its listing, and
  anywhere if the post was refused. At a poster that holds a withdrawal, it's refused with "the
  listing was withdrawn".
- A site with no record of the animal, even the poster, never says "it knows of a later listing".
- A note never changes the reason that a site gives for ignoring a message.
- After a drop, the listing or renewal that shows next can be older than the one that was dropped.
- A site ignores a listing that expires more than the longest lifetime plus twice the clock error
  ahead of its own clock.
- A listing that has expired when it arrives, by the site's own clock, isn't kept. One that expires
  after it arrived is kept hidden: it can still be withdrawn, and otherwise shows again if the clock
  goes back to before its expiry.
- A poster never takes its own listing back from the network. Once it has forgotten a listing, it
  keeps a late or replayed unconfirmed withdrawal as any site would, until that one's own deadline.
- A site that's down does nothing as its clock moves. When it restarts, it hides, shows again or
  forgets each record according to its clock, before it catches up.
- When a clock's jump or a restart makes both a record and its note due, the record is forgotten
  first, whichever deadline was earlier.
- Within one second, the order of the steps decides whether a listing was made before an adoption.
- A reappearance's closing line blames the site's own clock if that broke its limit at any time in
  the run, and otherwise the poster's.
- A step that a site refuses is an event in the report, and the scenario goes on.
- Crashing a site that's down, or cutting a link that isn't there, does nothing. Restarting a site
  that's up just makes it catch up.
- Every site exists from the start of a scenario, wherever its `nodes` line is.
- The report leaves out a peer's message that says only what the site knew already. It does print
  one that's ignored for being about an earlier listing.
