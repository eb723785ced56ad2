// What the studio says about its outline.
import ./appraisal { Appraisal }
import ./prospect { Prospect, caution }
import ./words { Tone }

pub data Review { tone: Tone, text: Text }

// The prospect is none if no search speaks for the outline that's on show.
pub fn review_of(appraisal: Appraisal, prospect: Prospect?) -> Review {
  match appraisal {
    :unfinished => Review {
      tone: :plain,
      text: "Draw a loop on the moon, or tap out three corners or more.",
    }
    :crossed(_) => Review { tone: :bad, text: "The red edges touch. Move a corner to part them." }
    :hopeless(reason, _) => Review { tone: :bad, text: words.why_hopeless(reason) }
    :bakeable(puzzle) => review_bakeable(puzzle.goal, prospect)
  }
}

fn review_bakeable(goal: Int, prospect: Prospect?) -> Review {
  if prospect == :confirmed {
    return Review { tone: :good, text: "Ready to bake. It will need at least {goal} sections." }
  }

  if prospect is some(known) and caution(known, goal) is some(text) {
    return Review { tone: :caution, text }
  }

  Review { tone: :plain, text: "Looking for a mold…" }
}
