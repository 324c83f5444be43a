// Things that hold for a span of days: addresses, instructions and named collectors.
import json { Json }
import time { Date }

// Both ends are included, and a period with no `until` goes on for good.
pub data Period is Json { from: Date, until: Date? = none } where from <= (until else from)

pub data Dated<T> { period: Period, value: T }
pub Dated<T: Json> is Json

// Returns none for a period that would end before it begins.
pub fn Period.between(from: Date, until: Date?) -> Period? {
  if from <= (until else from) { Period { from, until } } else { none }
}

pub fn Period.covers(self, day: Date) -> Bool {
  // The claims about addresses call this, so it has one of its own.
  claim result == not (day < @from or (@until is some(last) and last < day))

  @from <= day and day <= (@until else day)
}

// Finds the entry that applies on a day. Where several cover it, the one that began last wins, so a
// fortnight away interrupts a standing arrangement. If two began together, the newer entry wins.
pub fn position_in_force<T>(entries: [Dated<T>], day: Date) -> Size? {
  claim (result is none) == (every entry in entries { not entry.period.covers(day) })
  claim if result is some(at) {
    at < entries.size and prevails(entries, at, entries.size, day)
  }

  var best: Size? = none
  for at, entry in entries {
    invariant (best is none) == (every i in 0..at { not entries[i].period.covers(day) })
    invariant if best is some(found) { found < at and prevails(entries, found, at, day) }

    if not entry.period.covers(day) { continue }
    if best is some(found) and entry.period.from < entries[found].period.from { continue }
    best = at
  }

  best
}

// Whether the entry `at` covers the day, and beats each of the first `count` that covers it too.
pub spec fn prevails<T>(entries: [Dated<T>], at: Int, count: Int, day: Date) -> Bool {
  require 0 <= at < count <= entries.size

  start = entries[at].period.from
  entries[at].period.covers(day) and every i in 0..count {
    other = entries[i].period
    if other.covers(day) { other.from < start or (other.from == start and i <= at) }
  }
}

pub fn in_force<T: Copy + Owned>(entries: [Dated<T>], day: Date) -> Dated<T>? {
  entries[try position_in_force(entries, day)]
}

// The last day, up to `limit`, through which just the same entries cover each day from `day` on.
pub fn unchanged_until<T>(entries: [Dated<T>], day: Date, limit: Date) -> Date {
  claim result == limit or day <= result < limit
  claim every entry in entries {
    every other: Date {
      if day <= other <= result { entry.period.covers(other) == entry.period.covers(day) }
    }
  }

  var last = limit
  for at, entry in entries {
    invariant last == limit or day <= last < limit
    invariant every i in 0..at {
      every other: Date {
        if day <= other <= last {
          entries[i].period.covers(other) == entries[i].period.covers(day)
        }
      }
    }

    change = if day < entry.period.from {
      entry.period.from.plus_days(-1)
    } else {
      entry.period.until
    }

    if change is some(eve) and day <= eve < last { last = eve }
  }

  last
}

// Removes the entry that was shown at a position. It does nothing if that's no longer there, and
// returns false.
pub fn withdraw<T: Equal + Copy + Owned>(
  edit entries: List<Dated<T>>,
  at: Size,
  shown: Dated<T>,
) -> Bool {
  claim result == (at < old entries.size and (old entries)[at] == shown)
  claim entries == if result { (old entries)[..at] + (old entries)[at + 1..] } else { old entries }

  if entries.get(at) != shown { return false }
  _ = entries.remove(at)
  true
}

// It's negative if `to` comes first.
pub fn days_between(from: Date, to: Date) -> Int { to.day_number() - from.day_number() }
