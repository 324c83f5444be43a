// Today's date at the desk.
import locale
import time { Date }

pub var today = read_date()

pub fn read_date() -> Date { locale.local_date(Clock.now()) else time.date(Clock.now()) }

// A front desk leaves the page open overnight.
task follow_the_date {
  loop {
    await sleep(time_to_next_check())
    @today = read_date()
  }
}

// Timers stop while a computer sleeps, so this doesn't rely on one long wait for midnight.
fn time_to_next_check() -> Duration {
  tomorrow = read_date().plus_days(1) else return 1h
  midnight = tomorrow.start_of_day() - (locale.utc_offset(Clock.now()) else 0s)
  min(1h, midnight - Clock.now())
}

task check_the_date_on_return {
  loop {
    await Window.wait_for(["focus", "visibilitychange"])
    @today = read_date()
  }
}

// A change calls this, since a computer that has just woken may still show yesterday.
pub fn check_the_date() -> Date {
  @today = read_date()
  @today
}
