// The rules that each node follows. A node never sees the true time, only its own clock, which the
// caller passes in. The caller has to save the node after each change, before it sends anything.
import ./records { Listing, ListingId, NodeId, Policy, Record }
import ./times { Span, Time }

pub type Node {
  pub readonly id: NodeId,
  pub readonly policy: Policy,
  pub readonly next_serial: Int = 0,
  pub readonly records: Map<ListingId, Record> = Map(),
}
  claim every id, record in @records { record.listing.id == id }

// Why a node won't do what its operator asked.
pub table Refusal  | reason: Str {
  bad_lifetime     | "a lifetime must be above zero, and at most the longest lifetime"
  not_poster       | "only its poster can"
  unknown          | "it has no such listing"
  withdrawn        | "the listing was withdrawn"
  expired          | "the listing has expired"
  no_renewals_left | "no renewals are left"
  no_extension     | "the listing already lasts that long"
}

// Why a message changes nothing.
pub table Ignored | reason: Str {
  old_news        | "it knows that already"
  own_listing     | "the listing is its own"
  withdrawn       | "it remembers the withdrawal"
  expired         | "it has expired"
  too_long        | "it would outlast the longest lifetime"
  outlived        | "every version of the listing has expired"
}

pub type Receipt = stored(Record) | ignored(Ignored)

pub fn Node.new(id: NodeId, policy: Policy) -> Node { Node { id, policy } }

pub fn Node.shows(self, id: ListingId, clock: Time) -> Bool {
  claim result
    == (@records.get(id) is some(held) and held.status is :listed and clock < held.listing.expires)

  @records.get(id) is some(record) and record.is_visible(clock)
}

pub fn Node.post(edit self, animal: Str, lifetime: Span, clock: Time) -> Record {
  expires = @expiry_after(lifetime, clock)
  id = ListingId { poster: @id, serial: @next_serial }
  @next_serial += 1
  @store(Record { listing: Listing { id, animal, renewals: 0, expires }, status: :listed })
}

pub fn Node.renew(edit self, id: ListingId, lifetime: Span, clock: Time) -> Record {
  if id.poster != @id { fail Refusal.not_poster }
  current = @open_listing(id)
  if clock >= current.expires { fail Refusal.expired }
  if current.renewals >= @policy.renewals { fail Refusal.no_renewals_left }
  expires = @expiry_after(lifetime, clock)

  // If a renewal could shorten a listing, an older version could outlive the poster's withdrawal.
  if expires <= current.expires { fail Refusal.no_extension }

  listing = Listing { ..current, renewals: current.renewals + 1, expires }
  @store(Record { listing, status: :listed })
}

// Records an adoption. It works on a listing that has just expired too, since a node with a slower
// clock may still be showing it.
pub fn Node.withdraw(edit self, id: ListingId) -> Record {
  listing = @open_listing(id)
  @store(Record { listing, status: if id.poster == @id { :confirmed } else { :reported } })
}

pub fn Node.receive(edit self, message: Record, clock: Time) -> Receipt {
  spec id = message.listing.id
  spec held = old @records.get(id)

  // Another node's live listing is shown, unless it's known to be withdrawn or renewed since.
  claim if message.status is :listed
      and id.poster != @id
      and clock < message.listing.expires <= clock + @policy.lifetime + 2 * @policy.clock_error
      and (held is none
        or (held is some(record)
          and record.status is :listed
          and record.listing.renewals < message.listing.renewals)) {
    @shows(id, clock) and @records.get(id) == message
  }

  if @objection(message, clock) is some(reason) { return :ignored(reason) }

  // Once the poster hears of an adoption it stops renewing, and by saying which version was its
  // last, it lets everyone forget sooner.
  if message.listing.id.poster == @id
      and @records.get(message.listing.id) is some(own)
      and own.status is :listed {
    return :stored(@store(Record { listing: own.listing, status: :confirmed }))
  }

  :stored(@store(message))
}

// Drops a listing's record if its time has come, and returns whether it did. It's safe to call this
// late, or never.
pub fn Node.forget_if_due(edit self, id: ListingId, clock: Time) -> Bool {
  claim if old @records.get(id) is some(held) {
    spec renewals_left = if held.status is :reported {
      @policy.renewals - held.listing.renewals
    } else {
      0
    }

    spec due = held.listing.expires + renewals_left * @policy.lifetime + 2 * @policy.clock_error
    result == (clock >= due) and result == not @records.has(id)
  }

  record = @records.get(id) else return false
  if clock < @policy.forget_at(record) { return false }
  @records.swap_remove(id)
  true
}

// Whether a record is still worth passing along.
pub fn Node.would_share(self, record: Record, clock: Time) -> Bool {
  if record.is_withdrawal() { clock < @policy.forget_at(record) } else { record.is_visible(clock) }
}

fn Node.objection(self, message: Record, clock: Time) -> Ignored? {
  held = @records.get(message.listing.id)
  if held is some(record) and not message.supersedes(record) {
    return if record.is_withdrawal() and not message.is_withdrawal() {
      :withdrawn
    } else {
      :old_news
    }
  }

  // Even a withdrawal that's due to be forgotten replaces a record that would be kept for longer.
  if message.is_withdrawal() {
    return if held is none and clock >= @policy.forget_at(message) { :outlived } else { none }
  }

  // A poster that took an old version back could renew it, and so get its renewals twice.
  if message.listing.id.poster == @id { return :own_listing }
  if clock >= message.listing.expires { return :expired }
  if message.listing.expires > clock + @policy.lifetime + @policy.clock_spread() {
    return :too_long
  }

  none
}

fn Node.expiry_after(self, lifetime: Span, clock: Time) -> Time {
  if not (0 < lifetime <= @policy.lifetime) { fail Refusal.bad_lifetime }
  clock + lifetime
}

fn Node.open_listing(self, id: ListingId) -> Listing {
  record = @records.get(id) else fail Refusal.unknown
  if record.is_withdrawal() { fail Refusal.withdrawn }
  record.listing
}

fn Node.store(edit self, take record: Record) -> Record {
  @records[record.listing.id] = record
  record
}
