// Lemmas about the times that a writing calls off.
part of history

proof fn only_an_announcement_remembers(
  after: History,
  before: History,
  made: Plan,
  otherwise: Plan,
  calendar: Dates,
) {
  require is_ruled_out(otherwise, made, calendar)
  claim if after.remembers_the_kept(before, made, otherwise) {
    after.has_called_off(before, made, calendar) and after.owes_the_kept_nothing(made, calendar)
  }
}

pub proof fn telling_calls_nothing_off(
  after: History,
  recorded: History,
  before: History,
  made: Plan,
  calendar: Dates,
) {
  require after.has_times_of(recorded), recorded.has_called_off(before, made, calendar)
  claim after.has_called_off(before, made, calendar)
}
