// The rules that `State.rules` keeps, by subject. Each `proved require` has `stet prove` show that
// no mutation can break its rule, and has a line of its own so that a failed proof names the rule.
//
// That proof follows each mutation through all of these, and is near its limit. So some checks and
// mutations have a loop, a claim or a helper that's only there for its sake, and say so.
part of state

// Who sets up the restaurants and their crews, and says who works there. The two rules about names
// are checked on every change, but aren't proved.
fn keep_setup_rules(before: State, after: State, edit tx: saved_state.Tx) {
  names_hold = rules.only_managers_name_others(before, after, tx)
  tx.guard_rule("only a manager sets someone else's name", names_hold)

  new_names_hold = rules.new_names_are_free(before, after)
  tx.guard_rule("no restaurant, crew or round is given another's name", new_names_hold)

  restaurants_hold = rules.only_admins_set_up_restaurants(before, after, tx)
  kept_restaurants = tx.keeps_rule("only an admin sets up a restaurant", restaurants_hold)
  proved require kept_restaurants

  crews_hold = rules.only_managers_run_crews(before, after, tx)
  kept_crews = tx.keeps_rule("only its restaurant's manager changes a crew", crews_hold)
  proved require kept_crews

  postings_hold = rules.only_managers_post_people(before, after, tx)
  kept_postings = tx.keeps_rule("only its manager says who works at a restaurant", postings_hold)
  proved require kept_postings
}

// Who may do what to a shift.
fn keep_shift_role_rules(before: State, after: State, edit tx: saved_state.Tx) {
  figures_hold = shift_rules.only_its_leader_reports(before, after, tx)
  kept_figures = tx.keeps_rule("only a crew's leader enters its figures", figures_hold)
  proved require kept_figures

  reviewers_hold = shift_rules.only_its_manager_reviews(before, after, tx)
  kept_reviewers = tx.keeps_rule("only its restaurant's manager reviews a shift", reviewers_hold)
  proved require kept_reviewers

  verifiers_hold = shift_rules.nobody_verifies_their_own(before, after, tx)
  kept_verifiers = tx.keeps_rule("nobody verifies figures that they entered", verifiers_hold)
  proved require kept_verifiers

  removals_hold = shift_rules.only_managers_remove_reviewed_shifts(before, after, tx)
  kept_removals = tx.keeps_rule("only a manager removes what was reviewed", removals_hold)
  proved require kept_removals
}

// What a change may leave a shift saying, whoever makes it.
fn keep_shift_content_rules(before: State, after: State, edit tx: saved_state.Tx) {
  edits_hold = shift_rules.an_edit_cancels_verification(before, after)
  kept_edits = tx.keeps_rule("an edit cancels verification", edits_hold)
  proved require kept_edits

  last_verified_holds = shift_rules.only_verifying_sets_last_verified(before, after)
  kept_last_verified = tx.keeps_rule("only verifying sets `last_verified`", last_verified_holds)
  proved require kept_last_verified

  held_times_hold = shift_rules.held_times_stay_free(before, after)
  kept_held_times = tx.keeps_rule("no shift takes a time that another one holds", held_times_hold)
  proved require kept_held_times

  queue_limits_hold = shift_rules.entering_keeps_the_queue_short(before, after)
  kept_queue_limits =
    tx.keeps_rule("entering leaves a crew at most 200 to be verified", queue_limits_hold)
  proved require kept_queue_limits

  shift_dates_hold = shift_rules.dates_are_possible(before, after, tx)
  kept_shift_dates =
    tx.keeps_rule("a shift's date has begun, and has a full year", shift_dates_hold)
  proved require kept_shift_dates
}

// A shift's history has just its changes.
fn keep_history_rules(before: State, after: State, edit tx: saved_state.Tx) {
  new_steps_hold = shift_rules.each_change_is_recorded(before, after, tx)
  kept_new_steps = tx.keeps_rule("each change to a shift is recorded truly", new_steps_hold)
  proved require kept_new_steps

  old_steps_hold = shift_rules.history_is_not_rewritten(before, after)
  kept_old_steps = tx.keeps_rule("a shift's history isn't rewritten", old_steps_hold)
  proved require kept_old_steps
}

// Who runs the rounds, and what closing one takes and locks.
fn keep_round_rules(before: State, after: State, edit tx: saved_state.Tx) {
  round_managers_hold = round_rules.only_managers_run_rounds(before, after, tx)
  kept_round_managers =
    tx.keeps_rule("only its restaurant's manager changes a round", round_managers_hold)
  proved require kept_round_managers

  round_dates_hold = round_rules.rounds_share_no_date(before, after)
  kept_round_dates = tx.keeps_rule("no two of a restaurant's rounds share a date", round_dates_hold)
  proved require kept_round_dates

  closing_times_hold = round_rules.rounds_close_once_they_are_over(before, after, tx)
  kept_closing_times = tx.keeps_rule("a round is only closed once it's over", closing_times_hold)
  proved require kept_closing_times

  closing_shifts_hold = shift_rules.closing_leaves_no_shift_out(before, after)
  kept_closing_shifts =
    tx.keeps_rule("a round only closes with all its shifts verified", closing_shifts_hold)
  proved require kept_closing_shifts

  closed_rounds_hold = round_rules.closed_rounds_stay(before, after)
  kept_closed_rounds = tx.keeps_rule("a closed round never changes", closed_rounds_hold)
  proved require kept_closed_rounds

  closed_shifts_hold = shift_rules.closed_rounds_keep_their_shifts(before, after)
  kept_closed_shifts = tx.keeps_rule("a closed round's shifts never change", closed_shifts_hold)
  proved require kept_closed_shifts
}
