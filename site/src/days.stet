// The days whose shelves are in the dresser.
import locale
import time { Date }

// This fills one row of the dresser.
const count = 6

// They run backward from the player's own date.
pub fn offered() -> List<Date> {
  today = locale.local_date(Clock.now()) else return []
  List.filled_by(count, ago => today.plus_days(-ago)).filter_map(date => date)
}
