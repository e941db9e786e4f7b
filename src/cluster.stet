// All the nodes together, with what only an observer knows: the true time, each clock's error, and
// who has heard what. Any record that a node ever made can be delivered to any node, at any time
// and any number of times, so this covers whatever a network might do.
//
// The main rules come first, as four public proofs, and `Cluster`'s claims begin with the others.
// The words that they use are defined at the end, and the lemmas are in cluster_lemmas.stet.
part cluster_lemmas

import ./listing_map { ListingMap }
import ./node {
  Adoption, Arrival, Node, Receipt, differs_only_at, is_fair_adoption, is_fair_drop,
  is_fair_relisting, is_fair_renewal, is_known_adopted,
}
import ./records {
  Listing, ListingId, AnimalId, NodeId, Note, Policy, Record, Relisting, deadline, is_covered,
  mark_deadline, note_deadline,
}
import ./times { Span, Time, max_span }

// Rule 1 in NOTES.md: a node whose clock has been good never shows a listing whose withdrawal it
// has heard of, or any earlier listing of that animal.
pub proof fn withdrawn_listings_stay_down(cluster: Cluster, at: NodeId, heard: ListingId) {
  require at < cluster.sites.size

  spec site = cluster.sites[at]
  claim if site.has_kept_time
      and site.heard_withdrawn.has(heard)
      and site.node.records.get(heard.0) is some(held)
      and held.listing.number <= heard.1
      and held.status is :listed {
    cluster.now + site.skew >= held.listing.expires
  }
}

// A live listing that has reached a node is shown there until it expires, the node hears of its
// withdrawal or a later listing's, a later listing displaces it or it's dropped, if that node's
// clock and the poster's have been good.
pub proof fn live_listings_stay_up(cluster: Cluster, at: NodeId, listing: Listing) {
  require at < cluster.sites.size

  spec site = cluster.sites[at]
  claim if site.seen_live.has(listing)
      and has_good_clocks(cluster.sites, site, listing.id)
      and cluster.now + site.skew < listing.expires
      and not has_heard_or_later(site, listing) {
    holds_or_later(site.node, listing)
  }
}

// Nothing has to be kept forever. However a listing is renewed, relayed or withdrawn, and whatever
// the clocks do, its first version fixes a reading by which every node can forget it.
pub proof fn nothing_is_kept_forever(cluster: Cluster, first: Record, at: NodeId) {
  require cluster.issued.has(first), first.listing.renewals == 0, at < cluster.sites.size

  spec policy = cluster.policy
  claim if cluster.sites[at].node.records.get(first.listing.id) is some(held)
      and held.listing.number == first.listing.number {
    deadline(policy, held)
      <= first.listing.expires + policy.renewals * policy.lifetime + 2 * policy.clock_error
  }
}

// With good clocks, an animal that's returned more than four clock errors after its last adoption
// has no withdrawal anywhere, of that listing or any later one.
pub proof fn a_return_outlives_old_adoptions(cluster: Cluster, returned: Return) {
  require cluster.returns.has(returned), all_kept_time(cluster.sites)
  require if cluster.adopted.get(returned.id) is some(time) {
    time + 4 * cluster.policy.clock_error < returned.time
  }

  claim every record in cluster.issued {
    if record.listing.id == returned.id and record.listing.number >= returned.number {
      record.status is :listed
    }
  }

  claim every site in cluster.sites {
    every heard: ListingId {
      if site.heard_withdrawn.has(heard) { heard.0 != returned.id or heard.1 < returned.number }
    }
  }
}

// How far a clock is ahead of the true time.
pub type Skew = Int where -max_span <= it <= max_span

// A node, and what the observer knows about it, which the node can't read.
pub data Site {
  node: Node,
  skew: Skew = 0,
  has_kept_time: Bool = true,  // Its clock has always been within the policy's error.
  heard_withdrawn: ListingMap<()> = ListingMap(),  // each withdrawal that it made or received

  // How many listings each animal had when its own staff last told it of an adoption, whatever it
  // answered.
  told_adopted: Map<AnimalId, Int> = Map(),

  // Every version that it made, or that reached it before its clock said that it had expired, since
  // it last dropped that animal.
  seen_live: ProofOnly<SpecSet<Listing>> = proof_only(SpecSet<Listing>()),

  // The animals that it has dropped, and of which no listing has reached it since.
  dropped: ProofOnly<SpecSet<AnimalId>> = proof_only(SpecSet<AnimalId>()),
}

fn Site.hear(edit self, record: Record) {
  claim identical(self, Site { ..old self, heard_withdrawn: @heard_withdrawn })
  claim every listing: ListingId {
    @heard_withdrawn.has(listing)
      == ((old @heard_withdrawn).has(listing) or withdraws(record, listing))
  }

  claim every listing: Listing {
    if has_heard_or_later(old self, listing) { has_heard_or_later(self, listing) }
  }

  if record.is_withdrawal() {
    @heard_withdrawn.put((record.listing.id, record.listing.number), ())
  }
}

// Brings the observer's account up to date with a message that has reached the node.
fn Site.observe(edit self, message: Record, receipt: Receipt, clock: Time) {
  proved require if receipt is :ignored(:old_news) and message.is_withdrawal() {
    has_heard(self, message.listing)
  }

  claim identical(self, Site {
    ..old self,
    heard_withdrawn: @heard_withdrawn,
    seen_live: @seen_live,
    dropped: @dropped,
  })

  claim every listing: ListingId {
    @heard_withdrawn.has(listing)
      == ((old @heard_withdrawn).has(listing)
        or withdraws(message, listing)
        or (receipt is :stored(record) and withdraws(record, listing)))
  }

  claim every listing: Listing {
    if has_heard_or_later(old self, listing) { has_heard_or_later(self, listing) }
  }

  claim every listing: Listing {
    @seen_live.has(listing)
      == ((old @seen_live).has(listing)
        or (listing == message.listing and message.is_visible(clock)))
  }

  claim every id: AnimalId {
    @dropped.has(id)
      == ((old @dropped).has(id) and (id != message.listing.id or message.is_withdrawal()))
  }

  if receipt is not :ignored(:old_news) { @hear(message) }  // Most messages are duplicates.
  if receipt is :stored(record) and record != message { @hear(record) }
  if message.is_visible(clock) {
    @seen_live = proof_only(@seen_live.with_key(message.listing))
  }

  if not message.is_withdrawal() { @dropped = proof_only(@dropped.without(message.listing.id)) }
}

// A return that was accepted, with the number of the listing that it made and its true time.
pub data Return { id: AnimalId, number: Int, time: Time }

pub type Cluster {
  pub readonly policy: Policy,
  pub readonly now: Time = 0,
  pub readonly sites: List<Site>,
  issued: Set<Record> = Set(),  // every record that any node has made
  returns: ProofOnly<SpecSet<Return>> = proof_only(SpecSet<Return>()),

  // The true time at which each animal's adoption was last recorded.
  adopted: ProofOnly<SpecMap<AnimalId, Time>> = proof_only(SpecMap<AnimalId, Time>()),
}
  // Once its staff have told it of an adoption, a node never shows a listing that the animal had
  // by then, if its clock and the poster's have been good.
  claim every site in @sites {
    every id, count in site.told_adopted {
      if has_good_clocks(@sites, site, id)
          and site.node.records.get(id) is some(held)
          and held.listing.number <= count
          and held.status is :listed {
        @now + site.skew >= held.listing.expires
      }
    }
  }

  // Whatever its clock does, a node has no listing of a dropped animal to show until one arrives.
  claim every site in @sites {
    every id in site.dropped.keys() { lacks_listing(site.node, id) }
  }

  // Whatever the clocks do, only a drop, its withdrawal or a later listing's record takes down a
  // live listing, and nothing shortens it.
  claim every method except [drop_listing] {
    every at, site in old @sites {
      every _, held in site.node.records {
        if held.status is :listed and old @now + site.skew < held.listing.expires {
          has_heard(@sites[at], held.listing) or holds_or_later(@sites[at].node, held.listing)
        }
      }
    }
  }

  // Whatever the clocks do, only another adoption changes a note, and only its deadline ends it.
  claim every method except [adopt] {
    every at, site in old @sites {
      every id, note in site.node.notes {
        if @sites[at].node.notes.has(id) {
          @sites[at].node.notes.get(id) == note
        } else {
          @now + site.skew >= note_deadline(@policy, note)
        }
      }
    }
  }

  // Renewals run out, and each adds at most one lifetime to what the post asked for.
  claim every record in @issued { record.listing.renewals <= @policy.renewals }
  claim every first in @issued {
    every record in @issued {
      if is_same_listing(record.listing, first.listing) and first.listing.renewals == 0 {
        record.listing.expires <= first.listing.expires + record.listing.renewals * @policy.lifetime
      }
    }
  }

  // Only a post, a renewal or a relisting makes a new version, and nodes hold no other versions.
  claim every method except [post, renew, relist] {
    every record in @issued {
      any earlier in old @issued { earlier.listing == record.listing }
    }
  }
  claim every site in @sites {
    every _, held in site.node.records { @issued.has(held) }
  }

  // A withdrawal or a note only ever comes from an adoption, and only `adopt` records one.
  claim every record in @issued {
    if record.status is not :listed { @adopted.has(record.listing.id) }
  }
  claim every site in @sites {
    every heard: ListingId {
      if site.heard_withdrawn.has(heard) { @adopted.has(heard.0) }
    }
  }
  claim every site in @sites {
    every id, _ in site.node.notes { @adopted.has(id) and site.told_adopted.has(id) }
  }
  claim every method except [adopt] { @adopted == old @adopted }

  // The observer forgets only what a drop or a delivery says, and only `set_skew` can make it
  // distrust a clock.
  claim every method {
    every record in old @issued { @issued.has(record) }
  }
  claim every method {
    @sites.size == old @sites.size and every at, site in old @sites {
      every heard: ListingId {
        if site.heard_withdrawn.has(heard) { @sites[at].heard_withdrawn.has(heard) }
      }
    }
  }
  claim every method {
    every at, site in old @sites {
      every id, count in site.told_adopted {
        @sites[at].told_adopted.get(id) is some(later) and later >= count
      }
    }
  }
  claim every method {
    every returned in old @returns.keys() { @returns.has(returned) }
  }
  claim every method except [set_skew] {
    every at, site in old @sites { @sites[at].has_kept_time == site.has_kept_time }
  }
  claim every method except [drop_listing] {
    every at, site in old @sites {
      every listing in site.seen_live.keys() { @sites[at].seen_live.has(listing) }
    }
  }
  claim every method except [deliver] {
    every at, site in old @sites {
      every id in site.dropped.keys() { @sites[at].dropped.has(id) }
    }
  }

  // The rest are the facts that keep the rules true, under the rule that needs each.

  // --- For all the rules ---
  claim every at, site in @sites { site.node.id == at and site.node.policy == @policy }
  claim every site in @sites {
    if site.has_kept_time { -@policy.clock_error <= site.skew <= @policy.clock_error }
  }

  // The observer knows of no listing that hasn't been made, so a new one starts afresh.
  claim every record in @issued { is_in_history(@sites, record.listing) }
  claim every site in @sites {
    every _, history in site.node.histories {
      @issued.has(Record { listing: history.latest, status: :listed })
    }
  }
  claim every site in @sites {
    every listing in site.seen_live.keys() { @issued.has(Record { listing, status: :listed }) }
  }
  claim every site in @sites {
    every id, count in site.told_adopted { has_listings(@sites, id, count) }
  }
  claim every returned in @returns.keys() {
    has_listings(@sites, returned.id, returned.number) and returned.time <= @now
  }
  claim every site in @sites {
    every heard: ListingId {
      if site.heard_withdrawn.has(heard) {
        any record in @issued {
          record.status is not :listed
            and record.listing.id == heard.0
            and record.listing.number == heard.1
        }
      }
    }
  }

  // While a poster holds its listing, it holds the newest version.
  claim every record in @issued {
    if @sites[record.listing.id.poster].node.records.get(record.listing.id) is some(own)
        and own.status is :listed
        and own.listing.number == record.listing.number {
      record.status is not :confirmed
        and record.listing.renewals <= own.listing.renewals
        and last_expiry(@policy, own) <= last_expiry(@policy, record)
    }
  }

  // Any one record puts a limit on all the versions of its listing, and gives their stay.
  claim every record in @issued {
    every other in @issued {
      if is_same_listing(other.listing, record.listing) {
        other.listing.expires <= last_expiry(@policy, record)
          and other.listing.stay == record.listing.stay
      }
    }
  }

  // A listing outlasts all the earlier ones, so its record can stand in for their withdrawals.
  claim every record in @issued {
    every other in @issued {
      if other.listing.id == record.listing.id and other.listing.number < record.listing.number {
        other.listing.expires < record.listing.expires
      }
    }
  }

  // A later version never expires sooner.
  claim every record in @issued {
    every other in @issued {
      if is_same_listing(other.listing, record.listing)
          and other.listing.renewals <= record.listing.renewals {
        other.listing.expires <= record.listing.expires
      }
    }
  }

  // A node holds a withdrawal only if it has heard of it.
  claim every site in @sites {
    every _, held in site.node.records { held.status is :listed or has_heard(site, held.listing) }
  }

  // --- For `withdrawn_listings_stay_down` ---
  // A mark comes from a withdrawal that the node heard of, and lasts as long as a record of that
  // withdrawal or of a later listing would.
  claim every site in @sites {
    every listing: ListingId {
      if site.node.marks.get(listing) is some(due) {
        site.heard_withdrawn.has(listing) and is_settled_by(@policy, @issued, listing, due)
      }
    }
  }

  // A good clock lets go of a withdrawal and its mark only when every version of its listing has
  // expired on all good clocks.
  claim every site in @sites {
    every heard: ListingId {
      if site.heard_withdrawn.has(heard) and site.has_kept_time {
        keeps_out(site.node, heard)
          or is_settled_by(@policy, @issued, heard, @now + @policy.clock_error)
      }
    }
  }

  // --- For the rule that a node shows no listing from before its staff's adoption ---
  // With good clocks, a note covers the listings that were made before it, and limits their
  // versions.
  claim every site in @sites {
    every record in @issued {
      if was_told(@sites, site, record.listing)
          and site.node.notes.get(record.listing.id) is some(note) {
        is_covered(@policy, note, record.listing.stay)
          and record.listing.expires <= noted_expiry(@policy, note, record.listing.renewals)
      }
    }
  }

  // So an adoption leaves a note for as long as it matters. Only a poster needs none, since it
  // never takes its own listing back.
  claim every site in @sites {
    every record in @issued {
      if was_told(@sites, site, record.listing) {
        site.node.notes.has(record.listing.id)
          or record.listing.id.poster == site.node.id
          or record.listing.expires + @policy.clock_error <= @now
      }
    }
  }
  claim every site in @sites {
    every _, held in site.node.records {
      held.status is not :listed or not was_told(@sites, site, held.listing)
    }
  }

  // --- For `a_return_outlives_old_adoptions` ---
  // With good clocks, a note is made within one clock error of its adoption, and a stay begins
  // within one of its return. So a withdrawn stay began at most three after the last adoption.
  claim every id: AnimalId {
    if @adopted.get(id) is some(time) { time <= @now }
  }
  claim every site in @sites {
    every id, note in site.node.notes {
      if site.has_kept_time and @adopted.get(id) is some(time) {
        note.made_at <= time + @policy.clock_error
      }
    }
  }
  claim every record in @issued {
    if @sites[record.listing.id.poster].has_kept_time
        and record.listing.stay is :returned(_, clock) {
      clock <= @now + @policy.clock_error
    }
  }
  claim every returned in @returns.keys() {
    every record in @issued {
      if record.listing.id == returned.id
          and record.listing.number >= returned.number
          and @sites[record.listing.id.poster].has_kept_time {
        record.listing.stay is :returned(_, clock) and returned.time <= clock + @policy.clock_error
      }
    }
  }
  claim every record in @issued {
    if record.status is not :listed and all_kept_time(@sites) {
      began_near_adoption(@policy, @adopted, record.listing)
    }
  }

  // --- For `live_listings_stay_up` ---
  // A poster has seen each version, and with a good clock, made none that lasts too long.
  claim every record in @issued {
    spec poster = @sites[record.listing.id.poster]
    poster.seen_live.has(record.listing)
      and if poster.has_kept_time {
        record.listing.expires <= @now + @policy.clock_error + @policy.lifetime
      }
  }

  // A good clock lets go of a listing only when it has expired on all good clocks.
  claim every site in @sites {
    every listing in site.seen_live.keys() {
      if site.has_kept_time
          and listing.id.poster < @sites.size
          and @sites[listing.id.poster].has_kept_time {
        accounts_for(site, listing) or listing.expires + @policy.clock_error <= @now
      }
    }
  }

pub fn Cluster.new(policy: Policy, size: Size) -> Cluster {
  claim every site in result.sites { site.has_kept_time }
  claim every id: AnimalId { not result.adopted.has(id) }

  Cluster { policy, sites: List.filled_by(size, id => Site { node: Node(id, policy) }) }
}

pub fn Cluster.clock(self, at: NodeId) -> Time { @now + @sites[at].skew }

// Whether a node is showing a listing whose withdrawal it has heard of, or one that was made before
// such a listing, or before an adoption that it was told of.
pub fn Cluster.has_reappeared(self, at: NodeId, id: AnimalId) -> Bool {
  claim if @sites[at].has_kept_time
      and @sites[at].node.records.get(id) is some(held)
      and has_heard_or_later(@sites[at], held.listing) {
    not result
  }

  claim if has_good_clocks(@sites, @sites[at], id) { not result }

  site = @sites[at]
  held = site.node.records.get(id) else return false
  is_adopted = site.told_adopted.get(id) is some(count) and held.listing.number <= count
  is_withdrawn = site.heard_withdrawn.has_this_or_later(held.listing)
  (is_withdrawn or is_adopted) and site.node.shows(id, @clock(at))
}

pub fn Cluster.advance_to(edit self, time: Time) {
  require time >= @now

  @now = time
}

pub fn Cluster.set_skew(edit self, at: NodeId, skew: Skew) {
  claim every other, site in old @sites {
    spec goes_wrong = other == at and not (-@policy.clock_error <= skew <= @policy.clock_error)
    @sites[other].has_kept_time == (site.has_kept_time and not goes_wrong)
  }

  @sites[at].skew = skew
  if skew.abs() > @policy.clock_error { @sites[at].has_kept_time = false }
}

pub fn Cluster.post(edit self, at: NodeId, animal: Str, lifetime: Span) -> Record {
  claim succeeds == (0 < lifetime <= @policy.lifetime)

  // It's the poster's own clock that counts.
  claim if succeeds {
    result.listing.expires == @now + @sites[at].skew + lifetime
      and @sites[at].node.shows(result.listing.id, @clock(at))
  }

  claim if succeeds { @issued.has(result) and result.listing.renewals == 0 }

  // Posting can't be used to renew.
  claim every record in @issued {
    (old @issued).has(record)
      or (record.listing.id.poster == at
        and every earlier in old @issued { earlier.listing.id != record.listing.id })
  }

  clock = @clock(at)
  record = @sites[at].node.post(animal, lifetime, clock)
  @issued.add(record)
  @sites[at].seen_live = proof_only(@sites[at].seen_live.with_key(record.listing))
  record
}

pub fn Cluster.renew(edit self, at: NodeId, id: AnimalId, lifetime: Span) -> Record {
  claim succeeds == is_fair_renewal(old @sites[at].node, id, lifetime, @now + @sites[at].skew)
  claim if succeeds {
    result.listing.expires == @now + @sites[at].skew + lifetime
      and @sites[at].node.records.get(id) == result
  }

  // Only its poster makes a new version of a listing.
  claim every record in @issued { (old @issued).has(record) or record.listing.id.poster == at }

  clock = @clock(at)
  record = @sites[at].node.renew(id, lifetime, clock)
  @issued.add(record)
  @sites[at].seen_live = proof_only(@sites[at].seen_live.with_key(record.listing))
  record
}

pub fn Cluster.relist(
  edit self,
  at: NodeId,
  id: AnimalId,
  lifetime: Span,
  kind: Relisting,
) -> Record {
  claim succeeds
    == is_fair_relisting(old @sites[at].node, id, lifetime, kind, @now + @sites[at].skew)
  claim if succeeds {
    result.listing.expires == @now + @sites[at].skew + lifetime
      and @sites[at].node.records.get(id) == result
      and result.listing.renewals == 0
  }

  // It comes after every version that the animal has had, and outlasts them all.
  claim if succeeds {
    every earlier in old @issued {
      if earlier.listing.id == id {
        earlier.listing.number < result.listing.number
          and earlier.listing.expires < result.listing.expires
      }
    }
  }

  claim if succeeds and kind is :new_stay {
    @returns.has(Return { id, number: result.listing.number, time: @now })
  }

  // Only its poster lists an animal again.
  claim every record in @issued { (old @issued).has(record) or record.listing.id.poster == at }

  clock = @clock(at)
  record = @sites[at].node.relist(id, lifetime, kind, clock)
  @issued.add(record)
  @sites[at].seen_live = proof_only(@sites[at].seen_live.with_key(record.listing))
  if kind is :new_stay {
    @returns =
      proof_only(@returns.with_key(Return { id, number: record.listing.number, time: @now }))
  }

  record
}

pub fn Cluster.adopt(edit self, at: NodeId, id: AnimalId, animal: Str) -> Adoption {
  // A note only outlasts a listing that has been posted already.
  require id.poster < @sites.size, @sites[id.poster].node.histories.has(id)

  // It counts against every listing that the animal has had so far.
  claim every record in @issued {
    if record.listing.id == id {
      @sites[at].told_adopted.get(id) is some(count) and record.listing.number <= count
    }
  }

  claim succeeds == is_fair_adoption(old @sites[at].node, id)
  claim if old @sites[at].node.records.get(id) is some(held) and held.status is :listed {
    has_heard(@sites[at], held.listing)
  }

  claim if at != id.poster {
    @sites[at].node.notes.get(id) is some(note) and note.made_at == @now + @sites[at].skew
  }

  // It replaces no other note.
  claim every other, site in old @sites {
    every noted, note in site.node.notes {
      (other == at and noted == id) or @sites[other].node.notes.get(noted) == note
    }
  }

  claim @adopted == if succeeds { (old @adopted).with_entry(id, @now) } else { old @adopted }

  clock = @clock(at)
  made = @sites[id.poster].node.histories[id].latest.number

  // The poster's history counts all the animal's listings.
  prove every record in @issued { record.listing.id != id or record.listing.number <= made }

  @sites[at].told_adopted[id] = made
  adoption = @sites[at].node.adopt(id, animal, clock)
  if adoption.withdrawal is some(withdrawal) {
    @issued.add(withdrawal)
    @sites[at].hear(withdrawal)
  }

  // The only new record is a withdrawal that has been issued, and that the site has now heard of.
  prove every other, held in @sites[at].node.records {
    (old @sites[at].node.records).get(other) == held or adoption.withdrawal == held
  }

  prove every _, held in @sites[at].node.records { @issued.has(held) }
  prove every _, held in @sites[at].node.records {
    held.status is :listed or has_heard(@sites[at], held.listing)
  }

  // What was kept out or settled still is, and the new withdrawal keeps its own listing out.
  prove every heard: ListingId {
    if @sites[at].heard_withdrawn.has(heard) {
      keeps_out(@sites[at].node, heard)
        or ((old @sites[at].heard_withdrawn).has(heard)
          and not keeps_out(old @sites[at].node, heard))
    }
  }

  proof stays_settled(@policy, old @issued, @issued)

  // Any listing that's left unwithdrawn is another animal's.
  prove every _, held in @sites[at].node.records {
    held.status is not :listed
      or (held.listing.id != id and not was_told(old @sites, old @sites[at], held.listing))
  }

  @adopted = proof_only(@adopted.with_entry(id, @now))
  adoption
}

pub fn Cluster.drop_listing(edit self, at: NodeId, id: AnimalId) -> Listing {
  claim succeeds == is_fair_drop(old @sites[at].node, id)
  claim if fails { identical(@sites[at], old @sites[at]) }
  claim if succeeds {
    @sites[at].dropped.has(id) and not @sites[at].node.records.has(id)
  }

  // It changes nothing at any other site, or about any other animal.
  claim every other, site in old @sites { other == at or identical(@sites[other], site) }
  claim differs_only_at(old @sites[at].node, @sites[at].node, id)
  claim every listing in old @sites[at].seen_live.keys() {
    listing.id == id or @sites[at].seen_live.has(listing)
  }

  // It makes no withdrawal, note or mark.
  claim identical(@issued, old @issued)
    and identical(@sites[at].node.notes, old @sites[at].node.notes)
    and identical(@sites[at].node.marks, old @sites[at].node.marks)

  listing = @sites[at].node.drop_listing(id)
  @sites[at].seen_live = proof_only(@sites[at].seen_live.filter(seen => seen.id != id))
  @sites[at].dropped = proof_only(@sites[at].dropped.with_key(id))
  listing
}

pub fn Cluster.deliver(edit self, at: NodeId, message: Record) -> Arrival {
  require @issued.has(message)  // The network doesn't forge messages.

  claim if message.status is not :listed { has_heard(@sites[at], message.listing) }
  claim if message.status is :listed and @now + @sites[at].skew < message.listing.expires {
    @sites[at].seen_live.has(message.listing)
  }

  // Only a listing of that animal, at that site, ends a drop.
  claim every other, site in old @sites {
    every id in site.dropped.keys() {
      @sites[other].dropped.has(id)
        or (other == at and id == message.listing.id and message.status is :listed)
    }
  }

  clock = @clock(at)
  arrival = @sites[at].node.receive(message, clock)
  @sites[at].observe(message, arrival.receipt, clock)

  // If the node stored anything but the message, that's a withdrawal that it has just made.
  if arrival.receipt is :stored(record) and record != message { @issued.add(record) }

  // That's all that a delivery does. The rest says why each rule survives it.
  spec before = old @sites[at]
  spec after = @sites[at]

  // A withdrawn listing stays down: it's kept out by its withdrawal, or by a mark that lasts long
  // enough, unless the withdrawal came too late to matter.
  proof new_mark_is_settled(old self, at, message)
  prove every heard: ListingId {
    if after.heard_withdrawn.has(heard) and after.has_kept_time {
      keeps_out(after.node, heard)
        or is_settled_by(@policy, old @issued, heard, @now + @policy.clock_error)
    }
  } by {
    prove if keeps_out(before.node, heard) { keeps_out(after.node, heard) }
    cases before.heard_withdrawn.has(heard)
  }

  proof stays_settled(@policy, old @issued, @issued)

  // A live listing stays up: the site still accounts for each one that it did, and now for a live
  // message too.
  prove every listing: Listing {
    if accounts_for(before, listing) { accounts_for(after, listing) }
  } by {
    prove if holds_or_later(before.node, listing) {
      holds_or_later(after.node, listing) or has_heard(after, listing)
    }
  }

  prove if message.is_visible(clock) and has_good_clocks(old @sites, before, message.listing.id) {
    accounts_for(after, message.listing)
  } by {
    live_message_is_welcome(old self, at, message)
  }

  prove every listing in after.seen_live.keys() {
    if has_good_clocks(old @sites, before, listing.id) {
      accounts_for(after, listing) or listing.expires + @policy.clock_error <= @now
    }
  } by {
    cases before.seen_live.has(listing)
  }

  // A return outlives old adoptions: a new withdrawal goes back to a recent one.
  proof known_adoption_is_near(old self, at, message)

  // Passing a listing along never changes it: the site holds and has seen only what was issued.
  prove every id, held in after.node.records { @issued.has(held) } by {
    prove before.node.records.get(id) == held or arrival.receipt == :stored(held)
  }

  prove every listing in after.seen_live.keys() {
    (old @issued).has(Record { listing, status: :listed })
  } by {
    prove (old @issued).has(Record { listing: message.listing, status: :listed })
    cases before.seen_live.has(listing)
  }

  // A dropped animal stays down: only a listing can put it back, and that ends the drop.
  prove every id in after.dropped.keys() { lacks_listing(after.node, id) } by {
    prove before.dropped.has(id) and lacks_listing(before.node, id)
    cases id == message.listing.id
  }

  arrival
}

pub fn Cluster.forget_if_due(edit self, at: NodeId, id: AnimalId) -> Record? {
  claim (result is not none)
    == (old @sites[at].node.records.get(id) is some(held)
      and @now + @sites[at].skew >= deadline(@policy, held))
  claim if result is not none { not @sites[at].node.records.has(id) }

  clock = @clock(at)
  @sites[at].node.forget_if_due(id, clock)
}

pub fn Cluster.forget_note_if_due(edit self, at: NodeId, id: AnimalId) -> Note? {
  claim (result is not none)
    == (old @sites[at].node.notes.get(id) is some(note)
      and @now + @sites[at].skew >= note_deadline(@policy, note))
  claim if result is not none { not @sites[at].node.notes.has(id) }

  clock = @clock(at)
  @sites[at].node.forget_note_if_due(id, clock)
}

pub fn Cluster.forget_mark_if_due(edit self, at: NodeId, listing: ListingId) {
  claim @sites[at].node.marks.has(listing)
    == (old @sites[at].node.marks.get(listing) is some(due) and @now + @sites[at].skew < due)

  clock = @clock(at)
  @sites[at].node.forget_mark_if_due(listing, clock)
}

spec fn is_same_listing(a: Listing, b: Listing) -> Bool { a.id == b.id and a.number == b.number }

spec fn all_kept_time(sites: [Site]) -> Bool {
  every site in sites { site.has_kept_time }
}

// Whether a version is no later than the last that its poster remembers making.
spec fn is_in_history(sites: [Site], listing: Listing) -> Bool {
  listing.id.poster < sites.size
    and sites[listing.id.poster].node.histories.get(listing.id) is some(history)
    and listing.number <= history.latest.number
    and listing.expires <= history.latest.expires
}

// Whether an animal has been posted, and has had at least so many listings.
spec fn has_listings(sites: [Site], id: AnimalId, count: Int) -> Bool {
  id.poster < sites.size
    and sites[id.poster].node.histories.get(id) is some(history)
    and count <= history.latest.number
}

spec fn withdraws(record: Record, listing: ListingId) -> Bool {
  record.status is not :listed and listing == (record.listing.id, record.listing.number)
}

// Whether a site has made or received a listing's withdrawal.
spec fn has_heard(site: Site, listing: Listing) -> Bool {
  site.heard_withdrawn.has((listing.id, listing.number))
}

// Whether a site has made or received the withdrawal of a listing, or of a later one of its animal.
spec fn has_heard_or_later(site: Site, listing: Listing) -> Bool {
  site.heard_withdrawn.reaches(listing)
}

// Whether a node will show the listing for at least as long as this version says, or else holds a
// record of a later listing.
spec fn holds_or_later(node: Node, listing: Listing) -> Bool {
  node.records.get(listing.id) is some(held)
    and (held.listing.number > listing.number
      or (held.listing.number == listing.number
        and held.status is :listed
        and held.listing.expires >= listing.expires))
}

// Whether a site keeps a listing up, or else has a later listing or a withdrawal as its reason.
spec fn accounts_for(site: Site, listing: Listing) -> Bool {
  holds_or_later(site.node, listing) or has_heard_or_later(site, listing)
}

// Whether a node holds no listing of an animal, and can't make one.
spec fn lacks_listing(node: Node, id: AnimalId) -> Bool {
  id.poster != node.id and not (node.records.get(id) is some(held) and held.status is :listed)
}

// Whether a site's clock has always been good, and so has that of a listing's poster.
spec fn has_good_clocks(sites: [Site], site: Site, id: AnimalId) -> Bool {
  site.has_kept_time and id.poster < sites.size and sites[id.poster].has_kept_time
}

// Whether a site was told of an adoption after a listing was made, and both their clocks are good.
spec fn was_told(sites: [Site], site: Site, listing: Listing) -> Bool {
  has_good_clocks(sites, site, listing.id)
    and site.told_adopted.get(listing.id) is some(count)
    and listing.number <= count
}

// Whether a listing's stay began at most three clock errors after the animal's last adoption.
spec fn began_near_adoption(
  policy: Policy,
  adopted: SpecMap<AnimalId, Time>,
  listing: Listing,
) -> Bool {
  adopted.get(listing.id) is some(time)
    and if listing.stay is :returned(_, clock) { clock <= time + 3 * policy.clock_error }
}

// Whether a node that holds this record turns away the animal's listing with that number.
spec fn rules_out(record: Record, number: Int) -> Bool {
  record.listing.number > number
    or (record.listing.number == number and record.status is not :listed)
}

// Whether a node turns a listing away, by something that it can't drop.
spec fn keeps_out(node: Node, listing: ListingId) -> Bool {
  node.marks.has(listing)
    or (node.records.get(listing.0) is some(held)
      and rules_out(held, listing.1)
      and (held.listing.number == listing.1 or listing.0.poster == node.id))
}

// Whether some record that rules a listing out is due to be forgotten by this reading of a clock.
spec fn is_settled_by(policy: Policy, issued: Set<Record>, listing: ListingId, clock: Int) -> Bool {
  any record in issued {
    record.listing.id == listing.0
      and rules_out(record, listing.1)
      and deadline(policy, record) <= clock
  }
}

// The latest that any version of a record's listing can expire, including those not yet made.
spec fn last_expiry(policy: Policy, record: Record) -> Int {
  if record.status is :confirmed { return record.listing.expires }
  record.listing.expires + (policy.renewals - record.listing.renewals) * policy.lifetime
}

// The latest that a noted listing can expire after so many renewals, if both clocks are good.
spec fn noted_expiry(policy: Policy, note: Note, renewals: Int) -> Int {
  note.made_at + 2 * policy.clock_error + policy.lifetime + renewals * policy.lifetime
}
