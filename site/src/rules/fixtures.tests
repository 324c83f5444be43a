// What the tests of the rules have in common.
import time { Date }
import ./dated { Dated, Period }

// Day 1 is March 1, 2027.
pub fn day(number: Int) -> Date {
  Date { year: 2027, month: 3, day: 1 }.plus_days(number - 1) else panic("no such day")
}

pub fn during<T>(from: Int, until: Int?, take value: T) -> Dated<T> {
  Dated { period: Period { from: day(from), until: until.map(day) }, value }
}
