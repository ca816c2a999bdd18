part of accepted

proof fn nothing_else_is_ahead(accepted: Accepted) {
  spec newest = accepted.newest_tick()

  require accepted.is_far_from_wrap(), accepted.recovery.recovered_at <= newest
  require accepted.stretches.ends_by(newest)

  claim accepted.has_only_runs_ahead()
}
