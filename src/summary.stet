// A plan, with the lists and counts that the screens show. They're worked out once for each plan.
import time { Date }
import ./history { History }
import ./notices { Notice }
import ./plan { Entry, Plan }
import ./told { Told }

// The first three divide the appointments between them. The last is drawn from the first two.
pub table Group | title: Str {
  must_move     | "Must move"
  might_move    | "Might move"
  keep          | "Keep"
  no_time       | "No time found"
}

table belongs(group: Group, verdict: plan.Verdict, has_replacement: Bool) -> Bool {
  :must_move  | :must_move                | _     => true
  :might_move | :might_move               | _     => true
  :keep       | :keep                     | _     => true
  :no_time    | :must_move or :might_move | false => true
  _           | _                         | _     => false
}

pub data Totals { kept: Size, moved: Size, unplaced: Size }

pub type Summary {
  pub readonly plan: Plan,
  // For each possibility.
  pub readonly totals: List<Totals>,
  // How many times that were given out no longer work.
  pub readonly broken_offers: Size,
  // How many visitors keep a time that the last file said they couldn't.
  pub readonly put_back: Size,
  // How many appointments that the last file had, and that aren't over, have gone from the export.
  pub readonly missing: Size,
  // The positions in the plan of those who are due a notice, by booked time.
  pub readonly due: List<Size>,
  // Once the dates are confirmed, the full record of what happens to the affected visitors.
  pub readonly notices: List<Notice>,
  groups: List<List<Size>>,
}

// Whether these are the positions of all those who are due a notice, each once.
pub spec fn lists_the_due(due: [Size], made: Plan, told: Told, today: Date) -> Bool {
  opaque

  due.all_distinct(index => index)
    and (every index in due { index < made.entries.size })
    and every index, entry in made.entries { due.has(index) == told.is_due(entry, today) }
}

// A final plan has just the one possibility.
pub fn Summary.new(take made: Plan, history: History, today: Date, is_final: Bool) -> Summary {
  claim identical(result.plan, old made)
  claim result.notices
    == if is_final { notices.for_affected(old made, 0, history.offers) } else { [] }

  claim lists_the_due(result.due, result.plan, history.told, today)

  // Each list on the screen has those that belong in it, and no others.
  claim every group: Group {
    every index, entry in result.plan.entries {
      result.members(group).has(index)
        == belongs(group, entry.verdict(), entry.replacement is not none)
    }
  }

  var order = by_booked_time(made)
  due = only_due(order, made, history.told, today)

  // Those whose move is off come first in the review, since they have to be found and told.
  order.sort_by_int(index => Int(not history.is_put_back(made.entries[index], made.months)))
  groups = Group.all.map(group => order.filter(index => {
    belongs(group, made.entries[index].verdict(), made.entries[index].replacement is not none)
  }))

  totals =
    List.filled_by(made.months.size, possibility => count_outcomes(made.entries, possibility))
  broken_offers = made.entries.count(entry => history.offers.is_broken(entry, made.months))
  put_back = made.entries.count(entry => history.is_put_back(entry, made.months))
  missing = history.writing.count_missing(made, today)
  sent = if is_final { notices.for_affected(made, 0, history.offers) } else { [] }
  Summary { plan: made, totals, broken_offers, put_back, missing, due, notices: sent, groups }
}

// The positions in the plan of a group's entries, in the order that they're shown.
pub fn Summary.members(self, group: Group) -> [Size] { @groups[Int(group)] }

fn by_booked_time(made: Plan) -> List<Size> {
  claim is_each_position(result, made.entries.size)

  var order: List<Size> = List.filled_by(made.entries.size, index => index)
  order.sort_by_int(index => made.entries[index].appointment.booked.minutes_since_1970())
  order
}

spec fn is_each_position(order: [Size], count: Int) -> Bool {
  order.all_distinct(index => index) and every index: Size { order.has(index) == (index < count) }
}

fn only_due(order: [Size], made: Plan, told: Told, today: Date) -> List<Size> {
  proved require is_each_position(order, made.entries.size)
  claim lists_the_due(result, made, told, today)

  order.filter(index => told.is_due(made.entries[index], today))
}

fn count_outcomes(entries: [Entry], possibility: Size) -> Totals {
  claim result.kept + result.moved + result.unplaced == entries.size
  claim result.kept == entries.count(entry => entry.outcome(possibility) is :kept)
  claim result.unplaced == entries.count(entry => entry.outcome(possibility) is :unplaced)

  var totals = Totals { kept: 0, moved: 0, unplaced: 0 }
  for entry in entries {
    match entry.outcome(possibility) {
      :kept => totals.kept += 1
      :moved(_) => totals.moved += 1
      :unplaced => totals.unplaced += 1
    }
  }

  totals
}
