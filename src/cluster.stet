// All the nodes together, with what only an observer knows: the true time, each clock's error, and
// who has heard what. Any record that a node ever made can be delivered to any node, at any time
// and any number of times, so this covers whatever a network might do.
import ./node { Entry, Node, Receipt, is_fair_adoption, is_fair_renewal }
import ./records {
  Listing, AnimalId, NodeId, Note, Policy, Record, Relisting, deadline, note_deadline,
}
import ./times { Span, Time, max_span }

// How far a clock is ahead of the true time.
pub type Skew = Int where -max_span <= it <= max_span

// A node, and what the observer knows about it, which the node can't read.
pub data Site {
  node: Node,
  skew: Skew = 0,
  has_kept_time: Bool = true,  // Its clock has always been within the policy's error.
  heard_withdrawn: Set<(AnimalId, Int)> = Set(),  // listings, by their animal and number

  // How many listings each animal had when its own staff last told it of an adoption, whatever it
  // answered.
  told_adopted: Map<AnimalId, Int> = Map(),

  // Every version that it made, or that reached it before its clock said that it had expired.
  seen_live: ProofOnly<SpecSet<Listing>> = proof_only(SpecSet<Listing>()),
}

pub type Cluster {
  pub readonly policy: Policy,
  pub readonly now: Time = 0,
  pub readonly sites: List<Site>,
  issued: Set<Record> = Set(),  // every record that any node has made
  adopted: ProofOnly<SpecSet<AnimalId>> = proof_only(SpecSet<AnimalId>()),
}
  // A node whose clock has been good never shows a listing whose withdrawal it has heard of.
  claim every site in @sites {
    every _, held in site.node.records {
      if site.has_kept_time and has_heard(site, held.listing) and held.status is :listed {
        @now + site.skew >= held.listing.expires
      }
    }
  }

  // Once its staff have told it of an adoption, a node never shows a listing that the animal had
  // by then, if its clock and the poster's have been good.
  claim every site in @sites {
    every id, count in site.told_adopted {
      if has_good_clocks(@sites, site, id)
          and site.node.records.get(id) is some(held)
          and held.listing.number <= count
          and held.status is :listed {
        @now + site.skew >= held.listing.expires
      }
    }
  }

  // A live listing that has reached a node is shown there until it expires or the node hears of its
  // withdrawal, if that node's clock and the poster's have been good.
  claim every site in @sites {
    every listing in site.seen_live.keys() {
      if site.has_kept_time
          and listing.id.poster < @sites.size
          and @sites[listing.id.poster].has_kept_time
          and @now + site.skew < listing.expires
          and not has_heard(site, listing) {
        holds_until(site.node, listing.id, listing.expires)
      }
    }
  }

  // Whatever the clocks do, nothing but its withdrawal takes down a live listing or shortens it.
  claim every method {
    every at, site in old @sites {
      every id, held in site.node.records {
        if held.status is :listed and old @now + site.skew < held.listing.expires {
          has_heard(@sites[at], held.listing)
            or holds_until(@sites[at].node, id, held.listing.expires)
        }
      }
    }
  }

  // Whatever the clocks do, only another adoption changes a note, and only its deadline ends it.
  claim every method except [adopt] {
    every at, site in old @sites {
      every id, note in site.node.notes {
        if @sites[at].node.notes.has(id) {
          @sites[at].node.notes.get(id) == note
        } else {
          @now + site.skew >= note_deadline(@policy, note)
        }
      }
    }
  }

  // Renewals run out, and each adds at most one lifetime to what the post asked for.
  claim every record in @issued { record.listing.renewals <= @policy.renewals }
  claim every first in @issued {
    every record in @issued {
      if record.listing.id == first.listing.id and first.listing.renewals == 0 {
        record.listing.expires <= first.listing.expires + record.listing.renewals * @policy.lifetime
      }
    }
  }

  // Only a post, a renewal or a relisting makes a new version, and nodes hold no other versions.
  claim every method except [post, renew, relist] {
    every record in @issued {
      any earlier in old @issued { earlier.listing == record.listing }
    }
  }
  claim every site in @sites {
    every _, held in site.node.records { @issued.has(held) }
  }

  // A withdrawal or a note only ever comes from an adoption, and only `adopt` records one.
  claim every record in @issued {
    if record.status is not :listed { @adopted.has(record.listing.id) }
  }
  claim every site in @sites {
    every heard in site.heard_withdrawn { @adopted.has(heard.0) }
  }
  claim every site in @sites {
    every id, _ in site.node.notes { @adopted.has(id) and site.told_adopted.has(id) }
  }
  claim every method except [adopt] { @adopted == old @adopted }

  // The observer forgets nothing, and only `set_skew` can make it distrust a clock.
  claim every method {
    every record in old @issued { @issued.has(record) }
  }
  claim every method {
    @sites.size == old @sites.size and every at, site in old @sites {
      every heard in site.heard_withdrawn { @sites[at].heard_withdrawn.has(heard) }
    }
  }
  claim every method {
    every at, site in old @sites {
      every id, count in site.told_adopted {
        @sites[at].told_adopted.get(id) is some(later) and later >= count
      }
    }
  }
  claim every method except [set_skew] {
    every at, site in old @sites { @sites[at].has_kept_time == site.has_kept_time }
  }
  claim every method {
    every at, site in old @sites {
      every listing in site.seen_live.keys() { @sites[at].seen_live.has(listing) }
    }
  }

  // The rest says why the first three claims go on holding.
  claim every at, site in @sites { site.node.id == at and site.node.policy == @policy }
  claim every site in @sites {
    if site.has_kept_time { -@policy.clock_error <= site.skew <= @policy.clock_error }
  }

  // A new listing's id is never one that's been used.
  claim every record in @issued {
    record.listing.id.poster < @sites.size
      and record.listing.id.serial < @sites[record.listing.id.poster].node.next_serial
  }
  claim every site in @sites {
    every listing in site.seen_live.keys() {
      listing.id.poster < @sites.size
        and listing.id.serial < @sites[listing.id.poster].node.next_serial
    }
  }
  claim every site in @sites {
    every id, _ in site.told_adopted {
      id.poster < @sites.size and id.serial < @sites[id.poster].node.next_serial
    }
  }

  // While a poster holds its listing, it holds the newest version.
  claim every record in @issued {
    if @sites[record.listing.id.poster].node.records.get(record.listing.id) is some(own)
        and own.status is :listed {
      record.status is not :confirmed
        and record.listing.renewals <= own.listing.renewals
        and record.listing.expires <= own.listing.expires
        and last_expiry(@policy, own) <= last_expiry(@policy, record)
    }
  }

  // Any one record puts a limit on all the versions of its listing.
  claim every record in @issued {
    every other in @issued {
      if other.listing.id == record.listing.id {
        other.listing.expires <= last_expiry(@policy, record)
      }
    }
  }

  // A good clock lets go of a withdrawal only when that limit has passed on all good clocks.
  claim every site in @sites {
    every heard in site.heard_withdrawn {
      spec id = heard.0
      if site.has_kept_time {
        (site.node.records.get(id) is some(held) and held.status is not :listed)
          or any record in @issued {
            record.listing.id == id and last_expiry(@policy, record) + @policy.clock_error <= @now
          }
      }
    }
  }

  // With good clocks, the time of a note puts a limit on each version of its listing.
  claim every site in @sites {
    every id, note in site.node.notes {
      every record in @issued {
        if record.listing.id == id and has_good_clocks(@sites, site, id) {
          record.listing.expires <= noted_expiry(@policy, note, record.listing.renewals)
        }
      }
    }
  }

  // So an adoption leaves a withdrawal or a note for as long as it matters. Only a poster that has
  // forgotten its listing needs neither, since it never takes it back.
  claim every site in @sites {
    every id, _ in site.told_adopted {
      every record in @issued {
        if record.listing.id == id and has_good_clocks(@sites, site, id) {
          has_heard(site, record.listing)
            or site.node.notes.has(id)
            or (not site.node.records.has(id)
              and (id.poster == site.node.id
                or record.listing.expires + @policy.clock_error <= @now))
        }
      }
    }
  }

  // A later version never expires sooner.
  claim every record in @issued {
    every other in @issued {
      if other.listing.id == record.listing.id
          and other.listing.renewals <= record.listing.renewals {
        other.listing.expires <= record.listing.expires
      }
    }
  }

  // A poster has seen each version, and with a good clock, made none that lasts too long.
  claim every record in @issued {
    spec poster = @sites[record.listing.id.poster]
    poster.seen_live.has(record.listing)
      and if poster.has_kept_time {
        record.listing.expires <= @now + @policy.clock_error + @policy.lifetime
      }
  }

  // A node holds a withdrawal only if it has heard of it.
  claim every site in @sites {
    every _, held in site.node.records { held.status is :listed or has_heard(site, held.listing) }
  }

  // A good clock lets go of a listing only when it has expired on all good clocks.
  claim every site in @sites {
    every listing in site.seen_live.keys() {
      if site.has_kept_time
          and listing.id.poster < @sites.size
          and @sites[listing.id.poster].has_kept_time {
        has_heard(site, listing)
          or holds_until(site.node, listing.id, listing.expires)
          or listing.expires + @policy.clock_error <= @now
      }
    }
  }

// Nothing has to be kept forever. However a listing is renewed, relayed or withdrawn, and whatever
// the clocks do, its first version fixes a reading by which every node can forget it.
pub proof fn nothing_is_kept_forever(cluster: Cluster, first: Record, at: NodeId) {
  require cluster.issued.has(first), first.listing.renewals == 0, at < cluster.sites.size

  spec policy = cluster.policy
  claim if cluster.sites[at].node.records.get(first.listing.id) is some(held) {
    deadline(policy, held)
      <= first.listing.expires + policy.renewals * policy.lifetime + 2 * policy.clock_error
  }
}

// Whether a site has made or received a listing's withdrawal.
spec fn has_heard(site: Site, listing: Listing) -> Bool {
  site.heard_withdrawn.has((listing.id, listing.number))
}

// Whether a node holds a version of the listing that it will show until its clock reads `expiry`.
spec fn holds_until(node: Node, id: AnimalId, expiry: Int) -> Bool {
  node.records.get(id) is some(held) and held.status is :listed and held.listing.expires >= expiry
}

// Whether a site's clock has always been good, and so has that of a listing's poster.
spec fn has_good_clocks(sites: [Site], site: Site, id: AnimalId) -> Bool {
  site.has_kept_time and id.poster < sites.size and sites[id.poster].has_kept_time
}

// The latest that any version of a record's listing can expire, including those not yet made.
spec fn last_expiry(policy: Policy, record: Record) -> Int {
  if record.status is :confirmed { return record.listing.expires }
  record.listing.expires + (policy.renewals - record.listing.renewals) * policy.lifetime
}

// The latest that a noted listing can expire after so many renewals, if both clocks are good.
spec fn noted_expiry(policy: Policy, note: Note, renewals: Int) -> Int {
  note.made_at + 2 * policy.clock_error + policy.lifetime + renewals * policy.lifetime
}

fn Site.hear(edit self, record: Record) {
  if record.is_withdrawal() {
    @heard_withdrawn.add((record.listing.id, record.listing.number))
  }
}

pub fn Cluster.new(policy: Policy, size: Size) -> Cluster {
  claim every site in result.sites { site.has_kept_time }
  claim every id: AnimalId { not result.adopted.has(id) }

  Cluster { policy, sites: List.filled_by(size, id => Site { node: Node(id, policy) }) }
}

pub fn Cluster.clock(self, at: NodeId) -> Time { @now + @sites[at].skew }

// Whether a node is showing a listing whose withdrawal it has heard of, or one that was made before
// an adoption that it was told of.
pub fn Cluster.has_reappeared(self, at: NodeId, id: AnimalId) -> Bool {
  claim if @sites[at].has_kept_time
      and @sites[at].node.records.get(id) is some(held)
      and has_heard(@sites[at], held.listing) {
    not result
  }

  claim if has_good_clocks(@sites, @sites[at], id) { not result }

  site = @sites[at]
  number = site.node.records.get(id)?.listing.number else return false
  was_told = site.told_adopted.get(id) is some(count) and number <= count
  (site.heard_withdrawn.has((id, number)) or was_told) and site.node.shows(id, @clock(at))
}

pub fn Cluster.advance_to(edit self, time: Time) {
  require time >= @now

  @now = time
}

pub fn Cluster.set_skew(edit self, at: NodeId, skew: Skew) {
  claim every other, site in old @sites {
    spec goes_wrong = other == at and not (-@policy.clock_error <= skew <= @policy.clock_error)
    @sites[other].has_kept_time == (site.has_kept_time and not goes_wrong)
  }

  @sites[at].skew = skew
  if skew.abs() > @policy.clock_error { @sites[at].has_kept_time = false }
}

pub fn Cluster.post(edit self, at: NodeId, animal: Str, lifetime: Span) -> Record {
  claim succeeds == (0 < lifetime <= @policy.lifetime)

  // It's the poster's own clock that counts.
  claim if succeeds {
    result.listing.expires == @now + @sites[at].skew + lifetime
      and @sites[at].node.shows(result.listing.id, @clock(at))
  }

  claim if succeeds { @issued.has(result) and result.listing.renewals == 0 }

  // Posting can't be used to renew.
  claim every record in @issued {
    (old @issued).has(record)
      or (record.listing.id.poster == at
        and every earlier in old @issued { earlier.listing.id != record.listing.id })
  }

  clock = @clock(at)
  record = @sites[at].node.post(animal, lifetime, clock)
  @issued.add(record)
  @sites[at].seen_live = proof_only(@sites[at].seen_live.with_key(record.listing))
  record
}

pub fn Cluster.renew(edit self, at: NodeId, id: AnimalId, lifetime: Span) -> Record {
  claim succeeds == is_fair_renewal(old @sites[at].node, id, lifetime, @now + @sites[at].skew)
  claim if succeeds {
    result.listing.expires == @now + @sites[at].skew + lifetime
      and @sites[at].node.records.get(id) == result
  }

  // Only its poster makes a new version of a listing.
  claim every record in @issued { (old @issued).has(record) or record.listing.id.poster == at }

  clock = @clock(at)
  record = @sites[at].node.renew(id, lifetime, clock)
  @issued.add(record)
  @sites[at].seen_live = proof_only(@sites[at].seen_live.with_key(record.listing))
  record
}

pub fn Cluster.relist(
  edit self,
  at: NodeId,
  id: AnimalId,
  lifetime: Span,
  kind: Relisting,
) -> Record {
  clock = @clock(at)
  record = @sites[at].node.relist(id, lifetime, kind, clock)
  @issued.add(record)
  @sites[at].seen_live = proof_only(@sites[at].seen_live.with_key(record.listing))
  record
}

pub fn Cluster.adopt(edit self, at: NodeId, id: AnimalId, animal: Str) -> Entry {
  // A note only outlasts a listing that has been posted already.
  require id.poster < @sites.size, @sites[id.poster].node.histories.has(id)

  claim @sites[at].told_adopted.has(id)
  claim succeeds == is_fair_adoption(old @sites[at].node, id)
  claim if old @sites[at].node.records.get(id) is some(held) and held.status is :listed {
    has_heard(@sites[at], held.listing)
  }

  claim if at != id.poster {
    @sites[at].node.notes.get(id) is some(note) and note.made_at == @now + @sites[at].skew
  }

  claim @adopted == if succeeds { (old @adopted).with_key(id) } else { old @adopted }

  clock = @clock(at)
  @sites[at].told_adopted[id] = @sites[id.poster].node.histories[id].latest.number
  entry = @sites[at].node.adopt(id, animal, clock)
  if entry.record is some(withdrawal) {
    @issued.add(withdrawal)
    @sites[at].hear(withdrawal)
  }

  @adopted = proof_only(@adopted.with_key(id))
  entry
}

pub fn Cluster.deliver(edit self, at: NodeId, message: Record) -> Receipt {
  require @issued.has(message)  // The network doesn't forge messages.

  claim if message.status is not :listed { has_heard(@sites[at], message.listing) }
  claim if message.status is :listed and @now + @sites[at].skew < message.listing.expires {
    @sites[at].seen_live.has(message.listing)
  }

  clock = @clock(at)
  spec before = @sites[at].node
  spec sites_before = @sites
  spec issued_before = @issued
  receipt = @sites[at].node.receive(message, clock)

  // A delivery makes no note and no new version, and never shortens a listing.
  prove every id, note in @sites[at].node.notes { before.notes.get(id) == note }
  prove if receipt is :stored(record) {
    any earlier in @issued { earlier.listing == record.listing }
  }

  prove every id, held in before.records {
    if held.status is :listed
        and @sites[at].node.records.get(id) is some(kept)
        and kept.status is :listed {
      kept.listing.expires >= held.listing.expires
    }
  }

  @sites[at].hear(message)
  if receipt is :stored(record) {
    @issued.add(record)
    @sites[at].hear(record)
  }

  if message.is_visible(clock) {
    @sites[at].seen_live = proof_only(@sites[at].seen_live.with_key(message.listing))
  }

  // So every note that's left still limits the versions of its listing.
  prove every other, site in @sites {
    site.has_kept_time == sites_before[other].has_kept_time
      and every id, note in site.node.notes { sites_before[other].node.notes.get(id) == note }
  }

  prove every site in @sites {
    every id, note in site.node.notes {
      every record in issued_before {
        if record.listing.id == id and has_good_clocks(@sites, site, id) {
          record.listing.expires <= noted_expiry(@policy, note, record.listing.renewals)
        }
      }
    }
  }

  receipt
}

pub fn Cluster.forget_if_due(edit self, at: NodeId, id: AnimalId) -> Bool {
  claim result
    == (old @sites[at].node.records.get(id) is some(held)
      and @now + @sites[at].skew >= deadline(@policy, held))
  claim if result { not @sites[at].node.records.has(id) }

  clock = @clock(at)
  @sites[at].node.forget_if_due(id, clock)
}

pub fn Cluster.forget_note_if_due(edit self, at: NodeId, id: AnimalId) -> Note? {
  claim (result is not none)
    == (old @sites[at].node.notes.get(id) is some(note)
      and @now + @sites[at].skew >= note_deadline(@policy, note))
  claim if result is not none { not @sites[at].node.notes.has(id) }

  clock = @clock(at)
  @sites[at].node.forget_note_if_due(id, clock)
}
