part of history

pub proof fn later_repeat_is_in_a_run(history: History, ahead: u32) {
  require ahead > 0, history.is_repeat(-Int(ahead)), history.accepted.has_only_runs_ahead()

  claim history.accepted.has_run_at(0 -% ahead)
}
