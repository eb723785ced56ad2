// Trying the mold that's on the bench, and playing the opening back.
import ./bench
import ./pantry
import ./playback
import ./rules/mold { Mold }
import ./rules/opening { Opening }
import ./rules/release { comes_out_whole }

const milliseconds_per_turn = 1150.0

pub data Trial { mold: Mold, opening: Opening }

var latest: Trial? = none
var is_showing = false
var is_playing = false

// How many turns have been played.
pub var time = 0.0

// The trial of the mold as it is now. It outlasts closing the mold, so that its marks can guide the
// next change.
pub live current: Trial? = if @latest?.mold == bench.mold { @latest } else { none }
pub live is_open = @is_showing and @current is not none
pub live length = F64(@current?.opening.turns.size else 0)

// The trial, once it has been played to its end.
pub live finished: Trial? = if @time >= @length { @current } else { none }

// The trial whose marks stay on the closed mold. A jam's do, even if the opening is cut short.
pub live marked: Trial? = if @has_jammed { @current } else { @finished }

live has_jammed = @current is some(tried)
  and tried.opening.turns.size.any_below(
    place => playback.has_jammed(tried.opening.turns[place], playback.progress(@time, place))
  )

pub fn open() {
  bench.cancel_gesture()
  @latest = Trial { mold: bench.mold, opening: opening.open(bench.mold) }
  @is_showing = true
  @is_playing = not Window.matches_media("(prefers-reduced-motion: reduce)")
  @time = if @is_playing { 0.0 } else { @length }
  Window.scroll_into_view("board")
}

pub fn close() {
  @is_showing = false
  @is_playing = false
}

pub fn toggle() {
  if @is_open { close() } else { open() }
}

pub fn scrub_to(moment: F64) {
  @is_playing = false
  @time = moment
}

task forget_when_changed {
  restart on bench.mold

  if @current is none { @latest = none }
}

pub live has_succeeded = @finished is some(tried) and comes_out_whole(tried.mold)
pub live is_perfect = @has_succeeded and bench.goal == :at_least(bench.mold.sections.size)

task record_success {
  run while @has_succeeded

  pantry.record_success(bench.recipe.id, pantry.Best {
    sections: bench.mold.sections.size,
    is_perfect: @is_perfect,
  })
}

task play {
  run while @is_open and @is_playing

  var last_frame = await Window.next_frame()
  while @time < @length {
    now = await Window.next_frame()

    // A hidden tab gets no frames, so a long gap counts as a short one.
    @time = min(@time + min(now - last_frame, 100.0) / milliseconds_per_turn, @length)
    last_frame = now
  }

  @is_playing = false
}
