import ./appraisal { appraise }
import ./rules/shapes { points, spiral, square }

fn said_of(appraisal: Appraisal, prospect: Prospect?) -> Text {
  review = review_of(appraisal, prospect)
  "{review.tone.name}: {review.text}"
}

test "an outline that can't be baked is told why" {
  bow_tie = points([(0, 0), (90, 90), (90, 0), (0, 90)])
  expect said_of(appraise([]), none)
    == "plain: Draw a loop on the moon, or tap out three corners or more."
  expect said_of(appraise(bow_tie), none) == "bad: The red edges touch. Move a corner to part them."
  expect said_of(appraise(spiral().corners()), none)
    == "bad: No mold can free this cake. Some of the wood has no straight way out."
}

test "one that can has a promise or a caution only once something is known of it" {
  doubt = "caution: No mold with 2 sections has turned up. It may need more"
  bakeable = appraise(square().corners())
  expect said_of(bakeable, none) == "plain: Looking for a mold…"
  expect said_of(bakeable, :searching) == "plain: Looking for a mold…"
  expect said_of(bakeable, :confirmed) == "good: Ready to bake. It will need at least 2 sections."
  expect said_of(bakeable, :freed_with_more) == "{doubt}."
  expect said_of(bakeable, :never_freed) == "{doubt}, or be impossible."
}
