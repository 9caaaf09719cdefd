// Dates, and the simulated clock.
import time
import server/scenarios { kill, move_clock, start, wait }
import /src/samples { on }

pub fn days_from_now(days: Int) -> Text {
  "{time.date(Clock.now()).plus_days(days) else panic("it's a date")}"
}

// Changes the date, without letting any time pass.
pub fn set_today(day: Str) {
  move_clock(time.days_between(time.date(Clock.now()), on(day)) * 24h)
}

// Leaves the server off until 09:00 on that day, and then gives its daily review time to run.
pub fn skip_to(date: Str) {
  kill()
  wait((time.parse("{date}T09:00:00Z") else panic("it's a date")) - Clock.now())
  start([])
  wait(30s)
}

// The clock is out by that many days for a minute, and is then put right.
pub fn misread_clock(days: Int, is_stopped_for_it: Bool = false) {
  move_clock(days * 24h)
  wait(1m)
  if is_stopped_for_it { kill() }
  move_clock(-days * 24h)
  if is_stopped_for_it { start([]) }
}
