// The state of the wizard, and what the administrator can do to it. There are no ports here, so the
// caller says what day it is.
import time { Date }
import ./appointments { Appointment }
import ./dates { Edge }
import ./office { Weekday }
import ./setup { Setup }

pub const calendar_weeks = 9

// The state is copied at each key, so its large parts are Frozen.
pub data App {
  appointments: Frozen<List<Appointment>>,
  setup: Setup,
  today: Date,
  cursor: Date,
  cursor_row: Int = 1,
}

pub fn App.new(take appointments: List<Appointment>, take setup: Setup, today: Date) -> App {
  cursor = setup.dates.first.days.first() else dates.estimate_next_first_day(today) else today
  App { appointments: Frozen.of(appointments), setup, today, cursor }
}

// The calendar scrolls when the cursor would leave it.
pub fn App.move_cursor(edit self, days: Int) {
  weeks = (Int(Weekday.of(@cursor)) + days).floor_div(7)
  @cursor = @cursor.plus_days(days) else return
  @cursor_row = (@cursor_row + weeks).clamp(0, calendar_weeks - 1)
}

pub fn App.toggle_day(edit self, edge: Edge) { @setup.dates.toggle(edge, @cursor) }
