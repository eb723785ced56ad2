// Asking "What next?" of the mold that's on the bench, and taking the step.
import worker
import widgets/toasts
import ./bench
import ./rules/steps { Answer }
import ./studio
import ./trial

var latest: Answer? = none

// The answer for the mold as it is now. It's put away while the mold is open, since the board can't
// show its step then.
pub live answer: Answer? = if @latest?.mold == bench.mold and not trial.is_open {
  @latest
} else {
  none
}

pub live is_thinking = think.running and not trial.is_open
pub live can_ask = bench.goal is not :hopeless(_)

pub fn ask() {
  if not @can_ask { return }
  trial.close()
  if @answer is none { think() }
  Window.scroll_into_view("board")
}

action think() {
  skip if running

  mold = bench.mold
  @latest = await worker.run(() => Answer(mold))
  if @latest is none {
    toasts.show("That couldn't be worked out. Try again.", kind: :warning)
  }
}

// An answer that has gone stays gone, even if Undo brings its mold back.
task forget_when_changed {
  restart on bench.mold, bench.recipe.id, studio.is_open

  think.stop()
  @latest = none
}

pub fn take_step() {
  if @answer?.step is some(step) { bench.change_to(step.leads_to) }
}
