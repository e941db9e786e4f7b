import random

// The numbers are tiny, so that random steps often land exactly on a deadline.
const policy = Policy { lifetime: 4, renewals: 2, clock_error: 1 }
const biscuit = AnimalId { poster: 0, serial: 0 }

// Takes random steps on three nodes, and returns whether a withdrawn listing came back. It keeps
// its own account of who has heard what, and checks the cluster's against them.
fn comes_back(seed: Int, max_skew: Int) -> Bool {
  var rng = random.new(seed), cluster = Cluster(policy, 3), has_heard = [false; 3]
  var sent: List<Record> = [cluster.post(0, "Biscuit", 4)]
  for _ in 0..120 {
    at = rng.below(3)
    match rng.below(12) {
      0 | 1 => cluster.advance_to(cluster.now + 1)
      2 | 3 => cluster.set_skew(at, rng.between(-max_skew, max_skew))
      4 => sent.push(cluster.renew(0, biscuit, rng.between(1, 4))) catch _ { continue }
      5 => {
        adoption = cluster.adopt(at, biscuit, "Biscuit") catch _ { continue }
        if adoption.withdrawal is some(withdrawal) { sent.push(withdrawal) }
        has_heard[at] = true
      }
      else => {
        message = sent[rng.below(sent.size)]
        if message.status is not :listed { has_heard[at] = true }
        if cluster.deliver(at, message).receipt is :stored(record) { sent.push_unique(record) }
      }
    }

    for node in 0..3 {
      _ = cluster.forget_if_due(node, biscuit)
      _ = cluster.forget_note_if_due(node, biscuit)
      is_back = has_heard[node] and cluster.sites[node].node.shows(biscuit, cluster.clock(node))
      expect cluster.has_reappeared(node, biscuit) == is_back
      if is_back { return true }
    }
  }

  false
}

test "with good clocks, a withdrawn listing never comes back" {
  for seed in 0..2000 { expect not comes_back(seed, max_skew: 1) }
}

test "with clocks just past their error, the same search finds one that does" {
  var found = 0
  for seed in 0..2000 {
    if comes_back(seed, max_skew: 2) { found += 1 }
  }

  expect found > 0
}

test "a noted listing comes back only if a clock, even the poster's, is beyond its error" {
  var cluster = Cluster(Policy { ..policy, renewals: 0 }, 2)
  excess = each(0, 1)
  cluster.set_skew(0, 1 + excess)
  cluster.set_skew(1, -1)
  listed = cluster.post(0, "Biscuit", 4)
  expect cluster.adopt(1, biscuit, "Biscuit").note is not none

  cluster.set_skew(1, 1)
  cluster.advance_to(6)
  expect cluster.forget_note_if_due(1, biscuit) is not none
  cluster.set_skew(1, -1)
  _ = cluster.deliver(1, listed)
  expect cluster.has_reappeared(1, biscuit) == (excess == 1)
}

test "a clock that was once too far off is never trusted again" {
  var cluster = Cluster(policy, 1)
  cluster.set_skew(0, each(-1, 1))
  expect cluster.sites[0].has_kept_time
  cluster.set_skew(0, each(-2, 2))
  cluster.set_skew(0, 0)
  expect not cluster.sites[0].has_kept_time
}

test "a live listing is turned away if its poster's clock is too fast to be good" {
  var cluster = Cluster(policy, 2)
  excess = each(0, 1)
  cluster.set_skew(0, 1 + excess)
  cluster.set_skew(1, -1)
  listed = cluster.post(0, "Biscuit", 4)
  _ = cluster.deliver(1, listed)
  expect cluster.sites[1].node.shows(biscuit, cluster.clock(1)) == (excess == 0)
}

test "a live listing is lost if a clock jumps further ahead than a good one could" {
  var cluster = Cluster(policy, 1)
  excess = each(0, 1)
  _ = cluster.post(0, "Biscuit", 4)
  cluster.advance_to(4)
  cluster.set_skew(0, 1 + excess)
  _ = cluster.forget_if_due(0, biscuit)
  cluster.set_skew(0, -1)
  expect cluster.sites[0].node.shows(biscuit, cluster.clock(0)) == (excess == 0)
}
