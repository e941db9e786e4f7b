// What nodes store and send to each other, and how long each record matters.
import ./times { Span, Time }

pub const max_renewals = 1_000_000

pub type Renewals = Int where 0 <= it <= max_renewals

// The limits that all nodes agree on.
pub data Policy {
  lifetime: Span,      // the longest that one post or renewal can last
  renewals: Renewals,  // how often one listing can be renewed
  clock_error: Span,   // how far a clock may be from the true time, in either direction
}

pub type NodeId = Size

// A poster never uses a serial number twice.
pub data AnimalId { poster: NodeId, serial: Int }

pub AnimalId is Ordered

// A listing, by its animal and its number.
pub type ListingId = (AnimalId, Int)

// An animal's time with its poster, which an adoption ends. A clock can read the same at two
// returns, so the number of the stay's first listing tells them apart.
pub type Stay = first | returned(number: Int, clock: Time)

// Why an animal is listed again: it's still waiting, or it has been returned.
pub type Relisting = same_stay | new_stay

// One version of a listing. An animal's listings are numbered from 1, and a renewal makes a new
// version with the same number.
pub data Listing {
  id: AnimalId,
  animal: Text,
  number: Int = 1,
  stay: Stay = :first,
  renewals: Renewals,
  expires: Time,
}

pub type Status =
  | listed
  | reported   // It's withdrawn, but the poster may not know, and may still be renewing it.
  | confirmed  // The poster has withdrawn it, so this version is its last.

// All that a node knows about an animal's listings. A message is just a copy of a record.
pub data Record { listing: Listing, status: Status }

// An adoption at a node other than the poster, which can't know what else the poster has made. It
// isn't a Record, so it can't be sent.
pub data Note { id: AnimalId, animal: Text, made_at: Time }

pub fn Record.is_withdrawal(self) -> Bool { @status is not :listed }

pub fn Record.is_visible(self, clock: Time) -> Bool {
  @status is :listed and clock < @listing.expires
}

pub fn Record.ends_stay_of(self, listing: Listing) -> Bool {
  @is_withdrawal() and @listing.stay == listing.stay
}

// Whether this is later news than another record of the same listing.
pub fn Record.supersedes(self, other: Record) -> Bool {
  if @status == other.status { return @listing.renewals > other.listing.renewals }
  @status is :confirmed or other.status is :listed
}

// How far apart two good clocks can be, and so how far one can jump back.
pub fn Policy.clock_spread(self) -> Int { 2 * @clock_error }

// The latest that a listing could expire if its poster used every renewal that's left. Each has to
// come before the previous expiry, so it adds less than one lifetime.
pub fn Policy.expiry_if_renewed(self, listing: Listing) -> Time {
  listing.expires + (@renewals - listing.renewals) * @lifetime
}

// The reading of its own clock at which a node may forget the record. By then no good clock can
// ever again read a time at which a version that the record speaks for is live.
pub fn Policy.forget_at(self, record: Record) -> Time {
  claim result == deadline(self, record)

  last_expiry = match record.status {
    :listed | :confirmed => record.listing.expires
    :reported => @expiry_if_renewed(record.listing)
  }

  last_expiry + @clock_spread()
}

// The same for a note, which has no expiry to go by. The listing may have been posted a moment ago,
// by a clock that's one spread ahead of this one, and with all its renewals to come.
pub fn Policy.forget_note_at(self, note: Note) -> Time {
  claim result == note_deadline(self, note)

  first_expiry = note.made_at + @clock_spread() + @lifetime
  first_expiry + @renewals * @lifetime + @clock_spread()
}

// The same for a withdrawal's mark. A later listing outlasts all the earlier ones, so its expiry
// limits their versions too.
pub fn Policy.forget_mark_at(self, withdrawal: Record, later: Listing) -> Time {
  claim result == mark_deadline(self, withdrawal, later)

  min(@forget_at(withdrawal), later.expires + @clock_spread())
}

// Whether a record is an unconfirmed withdrawal that's only still kept to allow for clock error.
pub fn Policy.is_falling_due(self, record: Record, clock: Time) -> Bool {
  record.status is :reported and clock >= @expiry_if_renewed(record.listing)
}

// Whether a stay could have begun before a note was made, if both clocks are good.
pub fn Policy.note_covers(self, note: Note, stay: Stay) -> Bool {
  claim result == is_covered(self, note, stay)

  match stay {
    :first => true
    :returned(_, clock) => clock <= note.made_at + @clock_spread()
  }
}

// A note spares only a stay that began with a return more than twice the clock error after it.
pub spec fn is_covered(policy: Policy, note: Note, stay: Stay) -> Bool {
  not (stay is :returned(_, clock) and clock > note.made_at + 2 * policy.clock_error)
}

// These three are the table in README.md, written apart from the code that they check.
pub spec fn deadline(policy: Policy, record: Record) -> Int {
  renewals_left = if record.status is :reported {
    policy.renewals - record.listing.renewals
  } else {
    0
  }

  record.listing.expires + renewals_left * policy.lifetime + 2 * policy.clock_error
}

pub spec fn note_deadline(policy: Policy, note: Note) -> Int {
  note.made_at + (policy.renewals + 1) * policy.lifetime + 4 * policy.clock_error
}

pub spec fn mark_deadline(policy: Policy, withdrawal: Record, later: Listing) -> Int {
  min(deadline(policy, withdrawal), later.expires + 2 * policy.clock_error)
}
