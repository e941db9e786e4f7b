// The rules that each node follows. A node never sees the true time, only its own clock, which the
// caller passes in. The caller has to save the node after each change, before it sends anything.
import ./records {
  Listing, AnimalId, NodeId, Note, Policy, Record, Status, deadline, note_deadline,
}
import ./times { Span, Time }

pub type Node {
  pub readonly id: NodeId,
  pub readonly policy: Policy,
  pub readonly next_serial: Int = 0,
  pub readonly records: Map<AnimalId, Record> = Map(),
  pub readonly notes: Map<AnimalId, Note> = Map(),
}
  claim every id, record in @records { record.listing.id == id }

  // A poster needs no notes, since it knows all that it has made.
  claim every id, note in @notes { note.id == id and id.poster != @id }

// Why a node won't do what its operator asked.
pub table Refusal  | reason: Str {
  bad_lifetime     | "a lifetime must be above zero, and at most the longest lifetime"
  not_poster       | "only its poster can"
  unknown          | "it has no such listing"
  withdrawn        | "the listing was withdrawn"
  expired          | "the listing has expired"
  no_renewals_left | "no renewals are left"
  no_extension     | "the listing already lasts that long"
}

// Why a message changes nothing.
pub table Ignored | reason: Str {
  old_news        | "it knows that already"
  own_listing     | "the listing is its own"
  withdrawn       | "it remembers the withdrawal"
  expired         | "it has expired"
  too_long        | "it would outlast the longest lifetime"
  outlived        | "every version of the listing has expired"
}

pub type Receipt = stored(Record) | ignored(Ignored)

// What a node keeps when it does as its operator asked.
pub data Entry { record: Record?, note: Note? = none }

// Whether a node has to accept a renewal: it's the poster, the listing is live and has a renewal
// left, and the span is within the longest lifetime and moves the expiry later.
pub spec fn is_fair_renewal(node: Node, id: AnimalId, lifetime: Int, clock: Int) -> Bool {
  id.poster == node.id
    and lifetime <= node.policy.lifetime
    and node.records.get(id) is some(held)
    and held.status is :listed
    and held.listing.renewals < node.policy.renewals
    and clock < held.listing.expires < clock + lifetime
}

// Whether a node has to accept an adoption: it isn't the poster, or it holds the listing and not
// its withdrawal.
pub spec fn is_fair_adoption(node: Node, id: AnimalId) -> Bool {
  id.poster != node.id or (node.records.get(id) is some(held) and held.status is :listed)
}

// Whether a step has left every other listing's record and note as they were.
spec fn differs_only_at(before: Node, after: Node, id: AnimalId) -> Bool {
  every other: AnimalId {
    other == id
      or (after.records.get(other) == before.records.get(other)
        and after.notes.get(other) == before.notes.get(other))
  }
}

pub fn Node.new(id: NodeId, policy: Policy) -> Node { Node { id, policy } }

pub fn Node.shows(self, id: AnimalId, clock: Time) -> Bool {
  claim result
    == (@records.get(id) is some(held) and held.status is :listed and clock < held.listing.expires)

  @records.get(id) is some(record) and record.is_visible(clock)
}

pub fn Node.post(edit self, animal: Str, lifetime: Span, clock: Time) -> Record {
  claim succeeds == (0 < lifetime <= @policy.lifetime)
  claim if fails { identical(self, old self) }

  // The listing lasts for just the span that was asked for, and has all its renewals left.
  claim if succeeds {
    result.status is :listed
      and result.listing.id == AnimalId { poster: @id, serial: old @next_serial }
      and result.listing.animal == animal
      and result.listing.renewals == 0
      and result.listing.expires == clock + lifetime
  }

  claim if succeeds {
    @records.get(result.listing.id) == result and differs_only_at(old self, self, result.listing.id)
  }

  expires = @expiry_after(lifetime, clock)
  id = AnimalId { poster: @id, serial: @next_serial }
  @next_serial += 1
  @store(Record { listing: Listing { id, animal, renewals: 0, expires }, status: :listed })
}

pub fn Node.renew(edit self, id: AnimalId, lifetime: Span, clock: Time) -> Record {
  claim succeeds == is_fair_renewal(old self, id, lifetime, clock)
  claim if fails { identical(self, old self) }

  // The span counts from now and not from the old expiry, and one renewal is used up.
  claim if succeeds {
    old @records.get(id) is some(held)
      and result.status is :listed
      and result.listing.id == id
      and result.listing.animal == held.listing.animal
      and result.listing.renewals == held.listing.renewals + 1
      and result.listing.expires == clock + lifetime
  }

  claim if succeeds {
    @records.get(id) == result and differs_only_at(old self, self, id)
  }

  if id.poster != @id { fail Refusal.not_poster }
  current = @open_listing(id)
  if clock >= current.expires { fail Refusal.expired }
  if current.renewals >= @policy.renewals { fail Refusal.no_renewals_left }
  expires = @expiry_after(lifetime, clock)

  // If a renewal could shorten a listing, an older version could outlive the poster's withdrawal.
  if expires <= current.expires { fail Refusal.no_extension }

  listing = Listing { ..current, renewals: current.renewals + 1, expires }
  @store(Record { listing, status: :listed })
}

// Records an adoption. It works on a listing that has just expired too, since a node with a slower
// clock may still be showing it. Any node but the poster also makes a note, in place of its last.
pub fn Node.adopt(edit self, id: AnimalId, animal: Str, clock: Time) -> Entry {
  claim succeeds == is_fair_adoption(old self, id)
  claim if fails { identical(self, old self) } else { differs_only_at(old self, self, id) }

  // Only the poster can say that a version is the last.
  claim if succeeds {
    if old @records.get(id) is some(held) and held.status is :listed {
      result.record is some(record)
        and record.listing == held.listing
        and record.status == (if id.poster == @id { :confirmed } else { :reported })
        and @records.get(id) == record
    } else {
      result.record is none and identical(@records, old @records)
    }
  }

  claim if succeeds { result.note == @notes.get(id) }
  claim if id.poster != @id {
    @notes.get(id) is some(note) and note.animal == animal and note.made_at == clock
  }

  if id.poster == @id {
    listing = @open_listing(id)
    return Entry { record: @withdraw(listing) }
  }

  note = Note { id, animal, made_at: clock }
  @notes[id] = note
  if @records.get(id) is some(held) and held.status is :listed {
    return Entry { record: @withdraw(held.listing), note }
  }

  Entry { record: none, note }
}

pub fn Node.receive(edit self, message: Record, clock: Time) -> Receipt {
  spec id = message.listing.id
  spec held = old @records.get(id)
  spec is_noted = (old @notes).has(id)
  spec policy = old @policy
  spec is_live = message.status is :listed
    and clock < message.listing.expires <= clock + policy.lifetime + 2 * policy.clock_error
  spec is_news = held is none
    or (held is some(record)
      and record.status is :listed
      and record.listing.renewals < message.listing.renewals)
  spec would_show = is_live and is_news and id.poster != old @id

  // Another node's live listing is shown, unless it's known to be adopted or renewed since.
  claim if would_show and not is_noted { @shows(id, clock) and @records.get(id) == message }

  // Where there's a note, such a listing is withdrawn in its place, and any other is ignored.
  claim if message.status is :listed and is_noted {
    if would_show {
      result == :stored(Record { listing: message.listing, status: :reported })
    } else {
      result is :ignored(_)
    }
  }

  // A withdrawal takes a listing down, however late it comes and whatever the clock says.
  claim if message.status is not :listed and held is some(record) and record.status is :listed {
    @records.get(id) is some(kept) and kept.status is not :listed
  }

  // One that has overtaken its listing is remembered too, unless it's already due to be forgotten.
  claim if message.status is not :listed and held is none {
    @records.get(id) == (if clock < deadline(@policy, message) { message } else { none })
  }

  // A poster answers a withdrawal with its own last version, which replaces any unconfirmed one.
  claim if message.status is not :listed
      and id.poster == @id
      and held is some(own)
      and own.status is :listed {
    @records.get(id) == Record { listing: own.listing, status: :confirmed }
  }

  claim if message.status is :confirmed and held is some(record) and record.status is :reported {
    @records.get(id) == message
  }

  // A listing is passed along just as it came, and never displaces a withdrawal.
  claim if message.status is :listed and not is_noted and result is :stored(record) {
    record == message and not (held is some(earlier) and earlier.status is not :listed)
  }

  // No message changes a note, or makes a new version.
  claim identical(@notes, old @notes)
  claim if result is :stored(record) {
    record.listing == message.listing or (held is some(own) and record.listing == own.listing)
  }

  // The receipt is true, and other listings are left alone.
  claim match result {
    :stored(record) => @records.get(id) == record and differs_only_at(old self, self, id)
    :ignored(_) => identical(self, old self)
  }

  if @objection(message, clock) is some(reason) { return :ignored(reason) }

  // Once the poster hears of an adoption it stops renewing, and by saying which version was its
  // last, it lets everyone forget sooner.
  if message.listing.id.poster == @id
      and @records.get(message.listing.id) is some(own)
      and own.status is :listed {
    return :stored(@withdraw(own.listing))
  }

  // With a version to go by, a note makes a withdrawal that other nodes can use.
  if @notes.has(message.listing.id) and not message.is_withdrawal() {
    return :stored(@withdraw(message.listing))
  }

  :stored(@store(message))
}

// Drops a listing's record if its time has come, and returns whether it did. It's safe to call this
// late, or never.
pub fn Node.forget_if_due(edit self, id: AnimalId, clock: Time) -> Bool {
  claim result == (old @records.get(id) is some(held) and clock >= deadline(@policy, held))
  claim if result {
    not @records.has(id) and differs_only_at(old self, self, id)
  } else {
    identical(self, old self)
  }

  record = @records.get(id) else return false
  if clock < @policy.forget_at(record) { return false }
  @records.swap_remove(id)
  true
}

// Drops a listing's note if its time has come, and returns what it dropped.
pub fn Node.forget_note_if_due(edit self, id: AnimalId, clock: Time) -> Note? {
  claim if old @notes.get(id) is some(note) and clock >= note_deadline(@policy, note) {
    result == note
      and not @notes.has(id)
      and identical(@records, old @records)
      and differs_only_at(old self, self, id)
  } else {
    result is none and identical(self, old self)
  }

  if clock < @policy.forget_note_at(try @notes.get(id)) { return none }
  @notes.swap_remove(id)
}

// Whether a record is still worth passing along.
pub fn Node.would_share(self, record: Record, clock: Time) -> Bool {
  claim result
    == (clock
      < if record.status is :listed { record.listing.expires } else { deadline(@policy, record) })

  if record.is_withdrawal() { clock < @policy.forget_at(record) } else { record.is_visible(clock) }
}

fn Node.objection(self, message: Record, clock: Time) -> Ignored? {
  held = @records.get(message.listing.id)
  if held is some(record) and not message.supersedes(record) {
    return if record.is_withdrawal() and not message.is_withdrawal() {
      :withdrawn
    } else {
      :old_news
    }
  }

  // Even a withdrawal that's due to be forgotten replaces a record that would be kept for longer.
  if message.is_withdrawal() {
    return if held is none and clock >= @policy.forget_at(message) { :outlived } else { none }
  }

  // A poster that took an old version back could renew it, and so get its renewals twice.
  if message.listing.id.poster == @id { return :own_listing }
  if clock >= message.listing.expires { return :expired }
  if message.listing.expires > clock + @policy.lifetime + @policy.clock_spread() {
    return :too_long
  }

  none
}

fn Node.expiry_after(self, lifetime: Span, clock: Time) -> Time {
  if not (0 < lifetime <= @policy.lifetime) { fail Refusal.bad_lifetime }
  clock + lifetime
}

fn Node.open_listing(self, id: AnimalId) -> Listing {
  record = @records.get(id) else fail Refusal.unknown
  if record.is_withdrawal() { fail Refusal.withdrawn }
  record.listing
}

fn Node.withdraw(edit self, take listing: Listing) -> Record {
  status: Status = if listing.id.poster == @id { :confirmed } else { :reported }
  @store(Record { listing, status })
}

fn Node.store(edit self, take record: Record) -> Record {
  @records[record.listing.id] = record
  record
}
