// The mold, seen from above.
import ../bench
import ../coach
import ../hints
import ../layout { pointed_at }
import ../trial
import ./blame { BlameOverHandles }
import ./cake_art { CakeDefinition }
import ./fan { Fan }
import ./handles { Catches, Handles, HintedSeams, Pathway }
import ./lanterns { Lanterns }
import ./opened { OpenMold }
import ./paths
import ./step_marks { StepMark, StuckMarks }
import ./wood { Moon, WoodDefinitions, WoodSection }

pub view Board() {
  <svg
    id="board"
    class="board"
    class.over-handle={bench.hovered is not none or trial.is_open}
    viewBox={paths.view_box}
    role="group"
    aria-label="The mold for {bench.recipe.name}"
    on.pointerdown={if event.button == 0 { press(event) }}
    on.pointermove={
      bench.drag(pointed_at(event), event.id)
      if not event.touch { bench.hover(pointed_at(event)) }
    }
    on.pointerup={bench.let_go(event.id)}
    on.pointercancel={bench.cancel_gesture()}
    on.pointerleave={bench.hover(none)}
  >
    <defs>
      <WoodDefinitions/>
      <CakeDefinition recipe={bench.recipe}/>
    </defs>
    <Moon/>
    if trial.is_open and trial.current is some(tried) {
      <OpenMold tried={tried} time={trial.time}/>
    } else {
      <ClosedMold/>
    }
    if trial.is_open and trial.has_succeeded {
      <Lanterns count={if trial.is_perfect { 8 } else { 2 }}/>
    }
  </svg>
}

// A press on an open mold only closes it, since the seams can't be seen.
fn press(event: PointerEvent) {
  if trial.is_open { trial.close() } else { bench.press(pointed_at(event), event.id) }
}

view ClosedMold() {
  <use href="#cake"/>
  for place, section in bench.mold.sections key section.wood {
    <WoodSection mold={bench.mold} place={place}/>
  }
  if coach.answer is some(answer) { <StuckMarks answer={answer}/> }
  if bench.mold.sections.size > 1 {
    <Pathway mold={bench.mold} place={bench.chosen}/>
    if trial.marked is none { <Catches mold={bench.mold} place={bench.chosen}/> }
  }
  for place, section in bench.mold.sections key section.wood {
    <Fan mold={bench.mold} place={place} is_chosen={place == bench.chosen}/>
  }
  <HintedSeams seams={hints.seams}/>
  <Handles mold={bench.mold} hovered={bench.hovered}/>
  if coach.answer?.step is some(step) { <StepMark mold={bench.mold} step={step}/> }

  // These come last, so that nothing can hide them.
  if trial.marked is some(tried) { <BlameOverHandles tried={tried} time={trial.time}/> }
}
