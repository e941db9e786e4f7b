import ./times { day, hour }

const policy = Policy { lifetime: 14 * day, renewals: 3, clock_error: hour }

fn biscuit(status: Status, renewals: Renewals) -> Record {
  id = AnimalId { poster: 0, serial: 0 }
  Record { listing: Listing { id, animal: "Biscuit", renewals, expires: 20 * day }, status }
}

test "the poster's withdrawal is kept until the expiry, plus twice the clock error" {
  expect policy.forget_at(biscuit(:confirmed, 1)) == 20 * day + 2 * hour
}

test "anyone else's is also kept for a lifetime for each renewal that's left" {
  expect policy.forget_at(biscuit(:reported, 1)) == 48 * day + 2 * hour
  expect policy.forget_at(biscuit(:reported, 3)) == 20 * day + 2 * hour
}

test "a listing is visible until its expiry, and a withdrawal never is" {
  expect biscuit(:listed, 0).is_visible(20 * day - 1)
  expect not biscuit(:listed, 0).is_visible(20 * day)
  expect not biscuit(each(Status.reported, Status.confirmed), 0).is_visible(0)
}

test "any withdrawal supersedes any renewal, and the poster's supersedes the others" {
  oldest_first = [
    biscuit(:listed, 0),
    biscuit(:listed, 3),
    biscuit(:reported, 0),
    biscuit(:reported, 3),
    biscuit(:confirmed, 3),
  ]
  a = each(0..5)
  b = each(0..5)
  expect oldest_first[a].supersedes(oldest_first[b]) == (a > b)
}
