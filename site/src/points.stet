// The points, which decide where the engine goes. Each set splits the sidings behind it in two.
import ./yard { max_sidings }

// A fork serves the sidings from `first` up to, but not including, `end`. Its far side has those
// from `middle` on.
pub data Fork { first: Int, key middle: Int, end: Int }

// The prover can't look inside `forks`, which is recursive code, so it reads this instead.
spec fn fan(first: Int, end: Int) -> [Fork] {
  decreases max(0, end - first)

  if end - first < 2 { return [] }
  middle = (first + end) / 2
  [Fork { first, middle, end }] + fan(first, middle) + fan(middle, end)
}

// A fork comes before any that it leads to.
pub fn forks(first: Int, end: Int) -> List<Fork> {
  require 0 <= first <= end <= max_sidings
  claim result == fan(first, end)

  if end - first < 2 { return [] }
  middle = (first + end) / 2
  [Fork { first, middle, end }] + forks(first, middle) + forks(middle, end)
}

pub fn Fork.serves(self, siding: Int) -> Bool { @first <= siding < @end }

// `is_far` is indexed by a fork's middle.
pub type Points {
  pub readonly siding_count: Int,
  is_far: [Bool; max_sidings] = [false; max_sidings],
}
  claim 2 <= @siding_count <= max_sidings

pub fn Points.new(siding_count: Int) -> Points {
  proved require 2 <= siding_count <= max_sidings

  Points { siding_count }
}

pub fn Points.turns_far(self, fork: Fork) -> Bool { @is_far[fork.middle] }

// The siding that the engine would reach.
pub fn Points.siding(self) -> Int {
  claim never panics except ["deep recursion"]
  claim 0 <= result < @siding_count

  // Every set of points on the way lies toward it.
  claim every fork in fan(0, @siding_count) {
    if fork.serves(result) { @is_far[fork.middle] == (result >= fork.middle) }
  }

  var reached = 0
  for fork in forks(0, @siding_count) {
    if fork.first == reached and @turns_far(fork) { reached = fork.middle }
  }

  reached
}

// This fork now lies the other way, and the rest lie as they did.
pub spec fn is_switched(fork: Fork, was: Points, now: Points) -> Bool {
  every middle in 0..max_sidings {
    (now.is_far[middle] != was.is_far[middle]) == (middle == fork.middle)
  }
}

pub fn Points.switch(edit self, fork: Fork) { @is_far[fork.middle] = not @is_far[fork.middle] }

// Switches just those points that are on the way to this siding.
pub fn Points.lead_to(edit self, siding: Int) {
  claim if 0 <= siding < @siding_count { @siding() == siding }
  claim @siding_count == old @siding_count

  all = forks(0, @siding_count)
  for at, fork in all {
    invariant every done in all[..at] {
      if done.serves(siding) { @is_far[done.middle] == (siding >= done.middle) }
    }

    if fork.serves(siding) { @is_far[fork.middle] = siding >= fork.middle }
  }
}
