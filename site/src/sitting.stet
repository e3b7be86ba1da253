// Keeps track of which drafts a director has seen, for as long as they have Releases open.
import calls { Seen }
import ../../share/revisions { revision_step }
import ../../src/records { Prose }
import ../../src/releases
import ../../src/rulings

// This belongs to the whole screen, since the release form comes and goes. `shown_revision` is a
// function so that it's still up to date after a wait.
pub helper sitting_at_releases(shown_revision: fn() -> Int) {
  // This only moves on for the director's own rulings, or when a release of theirs is stopped.
  var seen_revision = shown_revision()

  // Why the last release was stopped, if the drafts had changed.
  pub var why_stopped: Text? = none

  // The last release's letter, if that release was held back by a match.
  pub var refused_letter: Prose? = none

  // A release would be stopped by the director's own ruling while that's still on its way.
  pub live has_uncounted_ruling = not (Server.rulings.pass.pending.is_empty()
    and Server.rulings.withhold.pending.is_empty()
    and Server.rulings.undo.pending.is_empty())

  // If the ruling was made on any other revision, someone else's change came first, and is unseen.
  pub fn count_own_ruling(made_on: Int) {
    if made_on == @seen_revision { @seen_revision += revision_step }
  }

  pub fn forget_refused_letter() { @refused_letter = none }

  // Returns whether the reports were released.
  pub fn try_release(letter: Prose) -> Bool {
    @why_stopped = none
    @refused_letter = none

    // allow(unchecked-edit): no refresh changes `seen_revision`.
    await Server.releases.release(Seen.of(@seen_revision), letter) catch e {
      if e.code == "changed_elsewhere" {
        @seen_revision = shown_revision()
        @why_stopped = e.message
      } else if e.code == "held_back" {
        @refused_letter = letter
      } else {
        fail e
      }

      return false
    }

    true
  }
}
