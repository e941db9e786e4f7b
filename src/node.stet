// The rules that each node follows. A node never sees the true time, only its own clock, which the
// caller passes in. The caller has to save the node after each change, before it sends anything.
import ./listing_map { ListingMap }
import ./records {
  Listing, ListingId, AnimalId, NodeId, Note, Policy, Record, Relisting, Status, Stay, deadline,
  is_covered, mark_deadline, note_deadline,
}
import ./times { Span, Time }

// What a poster remembers for good about one of its own animals, so that it can list it again.
pub data History {
  latest: Listing,           // the last version that it made, which also expires last
  is_adopted: Bool = false,  // It has held a withdrawal of the animal's current stay.
}

// A withdrawn listing to keep out, along with all earlier ones, until the clock reads `due`.
pub data Mark { listing: ListingId, due: Time }

pub type Node {
  pub readonly id: NodeId,
  pub readonly policy: Policy,
  pub readonly next_serial: Int = 0,
  pub readonly records: Map<AnimalId, Record> = Map(),
  pub readonly notes: Map<AnimalId, Note> = Map(),
  pub readonly histories: Map<AnimalId, History> = Map(),

  // The listings whose withdrawals gave way to a later listing's record, and when to forget each.
  // That record keeps out these and all earlier listings, and the marks do so if it's dropped.
  pub readonly marks: ListingMap<Time> = ListingMap(),
}
  claim every id, record in @records { record.listing.id == id }

  // A poster needs no notes, since it knows all that it has made.
  claim every id, note in @notes { note.id == id and id.poster != @id }

  // No listing is left unwithdrawn beside a note that covers it.
  claim every id, note in @notes {
    if @records.get(id) is some(held) and held.status is :listed {
      not is_covered(@policy, note, held.listing.stay)
    }
  }

  // Only a poster has a history, and any listing of its own that it holds is the latest there.
  claim every id, history in @histories {
    history.latest.id == id
      and id.poster == @id
      and id.serial < @next_serial
      and if history.latest.stay is :returned(number, _) { number <= history.latest.number }
  }
  claim every id, held in @records {
    if id.poster == @id and held.status is :listed {
      @histories.get(id) is some(history)
        and history.latest == held.listing
        and not history.is_adopted
    }
  }

  // A history is kept for good, and says whether the poster ever held a withdrawal of this stay.
  claim every id, history in @histories {
    if holds_withdrawal(@records, id, history.latest.stay) { history.is_adopted }
  }
  claim every method {
    every id, before in old @histories {
      @histories.get(id) is some(after)
        and after.is_adopted
          == (holds_withdrawal(@records, id, after.latest.stay)
            or (before.is_adopted and before.latest.stay == after.latest.stay))
    }
  }

  // A poster has no marks, and no listing is left unwithdrawn beside a mark that covers it.
  claim every listing: ListingId { listing.0.poster != @id or not @marks.has(listing) }
  claim every _, held in @records {
    held.status is not :listed or not @marks.reaches(held.listing)
  }

  // Only a message makes a mark, and only its deadline ends it.
  claim every method except [receive, forget_mark_if_due] { identical(@marks, old @marks) }

// Why a node won't do what its operator asked.
pub table Refusal  | reason: Str {
  bad_lifetime     | "a lifetime must be above zero, and at most the longest lifetime"
  not_poster       | "only its poster can"
  unknown          | "it has no such listing"
  own_listing      | "the listing is its own"
  withdrawn        | "the listing was withdrawn"
  expired          | "the listing has expired"
  no_renewals_left | "no renewals are left"
  no_extension     | "the listing already lasts that long"
}

// Why a message changes no record.
pub table Ignored | reason: Str {
  old_news        | "it knows that already"
  relisted        | "it knows of a later listing"
  own_listing     | "the listing is its own"
  withdrawn       | "it remembers the withdrawal"
  expired         | "it has expired"
  too_long        | "it would outlast the longest lifetime"
  outlived        | "every version of the listing has expired"
}

pub type Receipt = stored(Record) | ignored(Ignored)

// All that came of a message. The caller has to ask the node to forget a new mark once it's due.
pub data Arrival { receipt: Receipt, new_mark: Mark? }

// What recording an adoption makes: a withdrawal if the node held the listing, and a note unless
// it's the poster.
pub data Adoption { withdrawal: Record?, note: Note? }

// Whether a node has to accept a renewal: it's the poster, the listing is live and has a renewal
// left, and the span is within the longest lifetime and moves the expiry later.
pub spec fn is_fair_renewal(node: Node, id: AnimalId, lifetime: Int, clock: Int) -> Bool {
  id.poster == node.id
    and lifetime <= node.policy.lifetime
    and node.records.get(id) is some(held)
    and held.status is :listed
    and held.listing.renewals < node.policy.renewals
    and clock < held.listing.expires < clock + lifetime
}

// Whether a node has to list an animal again: it's the poster, a stay that's to go on hasn't been
// withdrawn, and the span is a fair one for a post and outlasts the latest version.
pub spec fn is_fair_relisting(
  node: Node,
  id: AnimalId,
  lifetime: Int,
  kind: Relisting,
  clock: Int,
) -> Bool {
  id.poster == node.id
    and node.histories.get(id) is some(history)
    and (kind is :new_stay or not history.is_adopted)
    and 0 < lifetime <= node.policy.lifetime
    and history.latest.expires < clock + lifetime
}

// Whether a node has to accept an adoption: it isn't the poster, or it holds the listing and not
// its withdrawal.
pub spec fn is_fair_adoption(node: Node, id: AnimalId) -> Bool {
  id.poster != node.id or (node.records.get(id) is some(held) and held.status is :listed)
}

// Whether a node has to accept a drop: it holds another's listing, and not its withdrawal.
pub spec fn is_fair_drop(node: Node, id: AnimalId) -> Bool {
  id.poster != node.id and node.records.get(id) is some(held) and held.status is :listed
}

// Whether a node holds a withdrawal of a listing's stay, or a note that covers that stay.
pub spec fn is_known_adopted(node: Node, listing: Listing) -> Bool {
  holds_withdrawal(node.records, listing.id, listing.stay)
    or (node.notes.get(listing.id) is some(note) and is_covered(node.policy, note, listing.stay))
}

spec fn holds_withdrawal(records: Map<AnimalId, Record>, id: AnimalId, stay: Stay) -> Bool {
  records.get(id) is some(held) and held.status is not :listed and held.listing.stay == stay
}

// Whether a record is this listing's withdrawal, and the other is about a later listing.
spec fn gives_way(record: Record, other: Record, listing: ListingId) -> Bool {
  record.status is not :listed
    and listing == (record.listing.id, record.listing.number)
    and record.listing.number < other.listing.number
}

// Whether a step has left every other animal's record, note and history as they were.
pub spec fn differs_only_at(before: Node, after: Node, id: AnimalId) -> Bool {
  every other: AnimalId {
    other == id
      or (after.records.get(other) == before.records.get(other)
        and after.notes.get(other) == before.notes.get(other)
        and after.histories.get(other) == before.histories.get(other))
  }
}

pub fn Node.new(id: NodeId, policy: Policy) -> Node { Node { id, policy } }

pub fn Node.shows(self, id: AnimalId, clock: Time) -> Bool {
  claim result
    == (@records.get(id) is some(held) and held.status is :listed and clock < held.listing.expires)

  @records.get(id) is some(record) and record.is_visible(clock)
}

pub fn Node.post(edit self, animal: Str, lifetime: Span, clock: Time) -> Record {
  claim succeeds == (0 < lifetime <= @policy.lifetime)
  claim if fails { identical(self, old self) }

  // The listing lasts for just the span that was asked for, and has all its renewals left.
  claim if succeeds {
    result.status is :listed
      and result.listing.id == AnimalId { poster: @id, serial: old @next_serial }
      and result.listing.animal == animal
      and result.listing.number == 1
      and result.listing.stay is :first
      and result.listing.renewals == 0
      and result.listing.expires == clock + lifetime
  }

  claim if succeeds {
    @records.get(result.listing.id) == result and differs_only_at(old self, self, result.listing.id)
  }

  claim if succeeds {
    @histories.get(result.listing.id) == History { latest: result.listing }
  }

  expires = @expiry_after(lifetime, clock)
  id = AnimalId { poster: @id, serial: @next_serial }
  @next_serial += 1
  @publish(Listing { id, animal, renewals: 0, expires })
}

pub fn Node.renew(edit self, id: AnimalId, lifetime: Span, clock: Time) -> Record {
  claim succeeds == is_fair_renewal(old self, id, lifetime, clock)
  claim if fails { identical(self, old self) }

  // The span counts from now and not from the old expiry, and one renewal is used up.
  claim if succeeds {
    old @records.get(id) is some(held)
      and result.status is :listed
      and result.listing.id == id
      and result.listing.animal == held.listing.animal
      and result.listing.number == held.listing.number
      and result.listing.stay == held.listing.stay
      and result.listing.renewals == held.listing.renewals + 1
      and result.listing.expires == clock + lifetime
  }

  claim if succeeds {
    @records.get(id) == result and differs_only_at(old self, self, id)
  }

  if id.poster != @id { fail Refusal.not_poster }
  current = @open_listing(id)
  if clock >= current.expires { fail Refusal.expired }
  if current.renewals >= @policy.renewals { fail Refusal.no_renewals_left }
  expires = @expiry_after(lifetime, clock)

  // If a renewal could shorten a listing, an older version could outlive the poster's withdrawal.
  if expires <= current.expires { fail Refusal.no_extension }

  @publish(Listing { ..current, renewals: current.renewals + 1, expires })
}

// Makes an animal's next listing, whether the last is live, expired or forgotten.
pub fn Node.relist(
  edit self,
  id: AnimalId,
  lifetime: Span,
  kind: Relisting,
  clock: Time,
) -> Record {
  claim succeeds == is_fair_relisting(old self, id, lifetime, kind, clock)
  claim if fails { identical(self, old self) }

  // It lasts as a post does, and only a return begins a stay.
  claim if succeeds {
    old @histories.get(id) is some(history)
      and result.status is :listed
      and result.listing.id == id
      and result.listing.animal == history.latest.animal
      and result.listing.number == history.latest.number + 1
      and result.listing.renewals == 0
      and result.listing.expires == clock + lifetime
      and match kind {
        :same_stay => result.listing.stay == history.latest.stay
        :new_stay => result.listing.stay == :returned(result.listing.number, clock)
      }
  }

  claim if succeeds {
    @records.get(id) == result and differs_only_at(old self, self, id)
  }

  if id.poster != @id { fail Refusal.not_poster }
  History { latest, is_adopted } = @histories.get(id) else fail Refusal.unknown
  if is_adopted and kind is :same_stay { fail Refusal.withdrawn }
  expires = @expiry_after(lifetime, clock)

  // This listing may replace an earlier one's withdrawal, so it has to outlast all their versions.
  if expires <= latest.expires { fail Refusal.no_extension }

  number = latest.number + 1
  stay: Stay = if kind is :new_stay { :returned(number, clock) } else { latest.stay }
  @publish(Listing { ..latest, number, stay, renewals: 0, expires })
}

// Records an adoption. It works on a listing that has just expired too, since a node with a slower
// clock may still be showing it. Any node but the poster also makes a note, in place of its last.
pub fn Node.adopt(edit self, id: AnimalId, animal: Str, clock: Time) -> Adoption {
  claim succeeds == is_fair_adoption(old self, id)
  claim if fails { identical(self, old self) } else { differs_only_at(old self, self, id) }

  // Only the poster can say that a version is the last.
  claim if succeeds {
    if old @records.get(id) is some(held) and held.status is :listed {
      result.withdrawal is some(record)
        and record.listing == held.listing
        and record.status == (if id.poster == @id { :confirmed } else { :reported })
        and @records.get(id) == record
    } else {
      result.withdrawal is none and identical(@records, old @records)
    }
  }

  // It makes no new version.
  claim @histories.get(id)?.latest == (old @histories).get(id)?.latest

  claim if succeeds { result.note == @notes.get(id) }
  claim if id.poster != @id {
    @notes.get(id) is some(note) and note.animal == animal and note.made_at == clock
  }

  if id.poster == @id {
    listing = @open_listing(id)
    return Adoption { withdrawal: @withdraw(listing), note: none }
  }

  withdrawal: Record? = if @records.get(id) is some(held) and held.status is :listed {
    @withdraw(held.listing)
  } else {
    none
  }

  note = Note { id, animal, made_at: clock }
  @notes[id] = note
  Adoption { withdrawal, note }
}

// Discards this node's copy of another's listing, whether it's showing or has expired.
pub fn Node.drop_listing(edit self, id: AnimalId) -> Listing {
  claim succeeds == is_fair_drop(old self, id)
  claim if fails { identical(self, old self) }

  // That one record goes, and nothing else changes.
  claim if succeeds {
    (old @records).get(id)?.listing == result and not @records.has(id)
  }

  claim differs_only_at(old self, self, id)
  claim identical(@notes, old @notes) and identical(@histories, old @histories)

  if id.poster == @id and @records.has(id) { fail Refusal.own_listing }
  listing = @open_listing(id)
  @records.swap_remove(id)
  listing
}

pub fn Node.receive(edit self, message: Record, clock: Time) -> Arrival {
  spec id = message.listing.id
  spec held = old @records.get(id)
  spec policy = old @policy
  spec is_own = id.poster == old @id

  // Whether the message is about an earlier or a later listing than the one that's held, if any.
  spec is_earlier = held is some(record) and message.listing.number < record.listing.number
  spec is_later = not (held is some(record) and message.listing.number <= record.listing.number)

  spec is_live = message.status is :listed
    and clock < message.listing.expires <= clock + policy.lifetime + 2 * policy.clock_error
  spec is_renewal = held is some(record)
    and record.status is :listed
    and record.listing.number == message.listing.number
    and record.listing.renewals < message.listing.renewals
  spec would_show = is_live and (is_later or is_renewal) and not is_own
  spec is_same_stay = held is some(record) and record.listing.stay == message.listing.stay
  spec is_adopted = is_known_adopted(old self, message.listing)
  spec is_marked = (old @marks).reaches(message.listing)

  // Another node's live listing is shown, unless it's known to be adopted, marked or out of date.
  claim if would_show and not is_adopted {
    if is_marked {
      result.receipt is :ignored(:withdrawn)
    } else {
      @shows(id, clock) and result.receipt == :stored(message)
    }
  }

  // If it's known to be adopted it's withdrawn instead, and any other listing is ignored.
  claim if would_show and is_adopted {
    result.receipt == :stored(Record { listing: message.listing, status: :reported })
  }

  claim if message.status is :listed and not would_show { result.receipt is :ignored(_) }

  // A withdrawal takes its listing down, however late it comes and whatever the clock says. A
  // poster answers with its own last version, which replaces any unconfirmed one.
  claim if message.status is not :listed and not (is_earlier or is_later) and held is some(record) {
    match record.status {
      :listed if is_own =>
        result.receipt == :stored(Record { listing: record.listing, status: :confirmed })
      :listed => result.receipt == :stored(message)
      :reported if message.status is :confirmed => result.receipt == :stored(message)
      :reported if message.listing.renewals > record.listing.renewals => result.receipt
        == (if clock < deadline(policy, message) { :stored(message) } else { :ignored(:outlived) })
      else => result.receipt == :stored(message) or result.receipt is :ignored(_)
    }
  }

  // It takes down a later listing of the same stay too. Nothing else that's earlier has any effect.
  claim if is_earlier and held is some(record) {
    if message.status is not :listed and record.status is :listed and is_same_stay {
      result.receipt is :stored(kept)
        and kept.listing == record.listing
        and kept.status == (if is_own { :confirmed } else { :reported })
    } else {
      result.receipt is :ignored(:relisted)
    }
  }

  // One that has overtaken its listing is remembered, unless it's already due to be forgotten.
  claim if message.status is not :listed and is_later {
    result.receipt
      == (if clock < deadline(policy, message) { :stored(message) } else { :ignored(:outlived) })
  }

  // Nothing is withdrawn except on a withdrawal of the same stay, or a note that covers it.
  claim if result.receipt is :stored(record) and record.status is not :listed {
    (message.status is not :listed or is_adopted)
      and (record.listing.number == message.listing.number
        or record.listing.stay == message.listing.stay)
  }

  // No message changes a note, or makes a new version.
  claim identical(@notes, old @notes)
  claim every other: AnimalId {
    @histories.get(other)?.latest == (old @histories).get(other)?.latest
  }

  claim if result.receipt is :stored(record) {
    record.listing == message.listing or (held is some(own) and record.listing == own.listing)
  }

  // A withdrawal that gives way to a later listing's record is marked, whichever of them came
  // first. Nothing else is, and a mark never changes.
  claim every listing: ListingId {
    if is_own or (old @marks).has(listing) {
      @marks.get(listing) == (old @marks).get(listing)
    } else if held is some(record) and gives_way(message, record, listing) {
      @marks.get(listing) is some(due) and due == mark_deadline(policy, message, record.listing)
    } else if held is some(record)
        and gives_way(record, message, listing)
        and result.receipt is :stored(_) {
      @marks.get(listing) is some(due) and due == mark_deadline(policy, record, message.listing)
    } else {
      not @marks.has(listing)
    }
  }

  // The caller is told of a mark exactly when it's new.
  claim if result.new_mark is some(mark) {
    not (old @marks).has(mark.listing) and @marks.get(mark.listing) == mark.due
  }

  claim every listing: ListingId {
    result.new_mark?.listing == listing or @marks.get(listing) == (old @marks).get(listing)
  }

  // The receipt is true, and other listings are left alone.
  claim match result.receipt {
    :stored(record) => @records.get(id) == record and differs_only_at(old self, self, id)
    :ignored(_) if is_earlier and message.status is not :listed =>
      identical(self, Node { ..old self, marks: @marks })
    :ignored(_) => identical(self, old self)
  }

  receipt = @judge(message, clock)
  new_mark = @mark_for(message, receipt)
  if receipt is :stored(record) { @store(record) }
  if new_mark is some(mark) { @marks.put(mark.listing, mark.due) }
  Arrival { receipt, new_mark }
}

// What to do with a message. The first rule that applies decides, here and in the functions that
// this ends in.
fn Node.judge(self, message: Record, clock: Time) -> Receipt {
  // A record of an earlier listing than the message's counts for nothing here.
  if @records.get(message.listing.id) is some(held)
      and held.listing.number >= message.listing.number {
    if held.listing.number > message.listing.number { return @judge_earlier(message, held) }
    if held.is_withdrawal() and not message.is_withdrawal() { return :ignored(:withdrawn) }
    if not message.supersedes(held) { return :ignored(:old_news) }
    if message.status != held.status { return @judge_new_status(message, held) }
  }

  if message.is_withdrawal() {
    @judge_withdrawal(message, clock)
  } else {
    @judge_listing(message.listing, clock)
  }
}

// A message about an earlier listing matters only if it shows that the held one was made by a
// poster that hadn't heard of the animal's adoption.
fn Node.judge_earlier(self, message: Record, held: Record) -> Receipt {
  if held.status is :listed and message.ends_stay_of(held.listing) {
    :stored(@withdrawal_of(held.listing))
  } else {
    :ignored(:relisted)
  }
}

// A withdrawal that ends the held listing, or confirms the held withdrawal, counts even if it's due
// to be forgotten. Once the poster hears of an adoption it stops renewing, and by saying which
// version was its last, it lets everyone forget sooner.
fn Node.judge_new_status(self, withdrawal: Record, held: Record) -> Receipt {
  if held.status is :listed and held.listing.id.poster == @id {
    :stored(@withdrawal_of(held.listing))
  } else {
    :stored(withdrawal)
  }
}

// Any other withdrawal is kept unless it's due. One that replaced an earlier renewal's just to be
// forgotten would leave the node with nothing, to take the older as news again.
fn Node.judge_withdrawal(self, withdrawal: Record, clock: Time) -> Receipt {
  if clock >= @policy.forget_at(withdrawal) { :ignored(:outlived) } else { :stored(withdrawal) }
}

fn Node.judge_listing(self, listing: Listing, clock: Time) -> Receipt {
  // A poster that took an old version back could renew it, and so get its renewals twice.
  if listing.id.poster == @id { return :ignored(:own_listing) }
  if clock >= listing.expires { return :ignored(:expired) }
  if listing.expires > clock + @policy.lifetime + @policy.clock_spread() {
    return :ignored(:too_long)
  }

  // Other nodes may be showing this listing, and a withdrawal of it will tell them.
  if @knows_adopted(listing) { return :stored(@withdrawal_of(listing)) }
  if @marks.has_this_or_later(listing) { return :ignored(:withdrawn) }
  :stored(Record { listing, status: :listed })
}

// The mark that a message calls for: of its own listing, if it's a withdrawal that finds a later
// listing's record, or else of the withdrawal that it replaces.
fn Node.mark_for(self, message: Record, receipt: Receipt) -> Mark? {
  held = try @records.get(message.listing.id)
  if message.listing.number < held.listing.number {
    @new_mark(message, later: held.listing)
  } else if held.listing.number < message.listing.number and receipt is :stored(_) {
    @new_mark(held, later: message.listing)
  } else {
    none
  }
}

// A poster needs no marks, since it never takes its own listing back.
fn Node.new_mark(self, earlier: Record, later: Listing) -> Mark? {
  listing = (earlier.listing.id, earlier.listing.number)
  if not earlier.is_withdrawal() or later.id.poster == @id or @marks.has(listing) { return none }
  Mark { listing, due: @policy.forget_mark_at(earlier, later) }
}

// Forgets an animal's record if its time has come, and returns what it forgot. It's safe to call
// this late, or never.
pub fn Node.forget_if_due(edit self, id: AnimalId, clock: Time) -> Record? {
  claim if old @records.get(id) is some(held) and clock >= deadline(@policy, held) {
    result == held and not @records.has(id) and differs_only_at(old self, self, id)
  } else {
    result is none and identical(self, old self)
  }

  if clock < @policy.forget_at(try @records.get(id)) { return none }
  @records.swap_remove(id)
}

// Forgets an animal's note if its time has come, and returns what it forgot.
pub fn Node.forget_note_if_due(edit self, id: AnimalId, clock: Time) -> Note? {
  claim if old @notes.get(id) is some(note) and clock >= note_deadline(@policy, note) {
    result == note
      and not @notes.has(id)
      and identical(@records, old @records)
      and differs_only_at(old self, self, id)
  } else {
    result is none and identical(self, old self)
  }

  if clock < @policy.forget_note_at(try @notes.get(id)) { return none }
  @notes.swap_remove(id)
}

// Forgets a listing's mark if its time has come.
pub fn Node.forget_mark_if_due(edit self, listing: ListingId, clock: Time) {
  claim identical(self, Node { ..old self, marks: @marks })
  claim every other: ListingId {
    if other == listing and (old @marks).get(other) is some(due) and clock >= due {
      not @marks.has(other)
    } else {
      @marks.get(other) == (old @marks).get(other)
    }
  }

  if @marks.get(listing) is some(due) and clock >= due { @marks.remove(listing) }
}

// Whether a record is still worth passing along.
pub fn Node.would_share(self, record: Record, clock: Time) -> Bool {
  claim result
    == (clock
      < if record.status is :listed { record.listing.expires } else { deadline(@policy, record) })

  if record.is_withdrawal() { clock < @policy.forget_at(record) } else { record.is_visible(clock) }
}

// Whether a withdrawal or a note here speaks for a listing that has just arrived.
fn Node.knows_adopted(self, listing: Listing) -> Bool {
  (@records.get(listing.id) is some(held) and held.ends_stay_of(listing))
    or (@notes.get(listing.id) is some(note) and @policy.note_covers(note, listing.stay))
}

fn Node.expiry_after(self, lifetime: Span, clock: Time) -> Time {
  if not (0 < lifetime <= @policy.lifetime) { fail Refusal.bad_lifetime }
  clock + lifetime
}

fn Node.open_listing(self, id: AnimalId) -> Listing {
  record = @records.get(id) else fail Refusal.unknown
  if record.is_withdrawal() { fail Refusal.withdrawn }
  record.listing
}

fn Node.publish(edit self, take listing: Listing) -> Record {
  proved require listing.id.poster == @id, listing.id.serial < @next_serial
  proved require if listing.stay is :returned(number, _) { number <= listing.number }
  proved require if @histories.get(listing.id) is some(history) and history.is_adopted {
    listing.stay != history.latest.stay
  }

  record = Record { listing, status: :listed }
  @histories[listing.id] = History { latest: listing }
  @records[listing.id] = record
  record
}

fn Node.withdrawal_of(self, take listing: Listing) -> Record {
  status: Status = if listing.id.poster == @id { :confirmed } else { :reported }
  Record { listing, status }
}

fn Node.withdraw(edit self, take listing: Listing) -> Record {
  withdrawal = @withdrawal_of(listing)
  @store(withdrawal)
  withdrawal
}

fn Node.store(edit self, take record: Record) {
  proved require record.is_withdrawal() or record.listing.id.poster != @id
  proved require record.is_withdrawal() or not @marks.reaches(record.listing)
  proved require if not record.is_withdrawal() and @notes.get(record.listing.id) is some(note) {
    not is_covered(@policy, note, record.listing.stay)
  }

  id = record.listing.id
  if edit @histories.get(id) is some(history) and record.ends_stay_of(history.latest) {
    history.is_adopted = true
  }

  @records[id] = record
}
