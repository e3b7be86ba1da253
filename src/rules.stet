// The rules that every change has to follow, whichever mutation, job or sign-up made it. If one is
// broken, nothing is saved. rules.tests breaks each on purpose.
part of state

pub State is saved_state.Stored {
  keeps_members = true
  keeps_jobs = true
  staff_role = Role.staff.rank()

  fn rules(before: State, after: State, edit tx: saved_state.Tx) {
    State { names, projects, gifts, donors } = after
    is_staff = tx.role >= Role.staff.rank()

    only_own_name = names.all_changes(before.names, (id, _, _) => id == tx.user_id)
    tx.guard_rule("only staff can set someone else's name", only_own_name or is_staff)

    no_entries = projects.all_changes(before.projects, (_, _, _) => false)
      and gifts.all_changes(before.gifts, (_, _, _) => false)
      and donors.all_changes(before.donors, (_, _, _) => false)
    kept_entries = tx.keeps_rule("only staff make entries", is_staff or no_entries)
    proved require kept_entries
  }

  // These are true of all the rows, and are also tested on those that a new build starts with.
  fn invariants(before: State, after: State, edit checks: saved_state.Checks) {
    State { gifts, donors, .. } = after

    has_donors = gifts.all_new_values(before.gifts, gift => gift.donor_id, id => donors.has(id))
      and donors.all_changes(before.donors, (id, _, _) => {
        donors.has(id) or gifts.count_by(it => it.donor, id) == 0
      })

    kept_donors = checks.keeps_rule("every gift has a donor", has_donors)
    proved require kept_donors
  }
}
