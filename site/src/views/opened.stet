// The mold as it opens, and whatever that does to the cake.
import ../layout { hub, unit }
import ../playback
import ../rules/geometry { block_radius }
import ../rules/mold { Mold }
import ../rules/opening { Turn }
import ../trial { Trial }
import ./blame { Blame }
import ./paths
import ./wood { WoodSection }

pub view OpenMold(tried: Trial, time: F64) {
  live turns = tried.opening.turns
  live remains = paths.pieces(tried.opening.remains)
  live is_torn = @turns.any(turn => not turn.tears.is_empty())

  for place, turn in @turns key place {
    if not turn.tears.is_empty() { <Wound mold={tried.mold} place={place} turn={turn}/> }
  }
  if @is_torn {
    <Pastry number={0} shape={@remains}/>
  } else {
    <use class="whole-cake" href="#cake"/>
  }

  // The first to go is drawn last, so that each one slides over those that are waiting.
  for place in reverse 0..tried.mold.sections.size {
    <Sliding
      mold={tried.mold}
      place={place}
      turn={@turns[place]}
      progress={playback.progress(time, place)}
    />
  }
  for place, turn in @turns key place {
    <Scraps mold={tried.mold} place={place} turn={turn} progress={playback.progress(time, place)}/>
  }
  <Blame turns={@turns} time={time}/>
}

view Sliding(mold: Mold, place: Int, turn: Turn, progress: F64) {
  <g
    class="sliding"
    data-wood={mold.sections[place].wood}
    opacity={playback.opacity(turn, progress)}
    transform={paths.moved_to(unit(mold.sections[place].pull) * playback.travel(turn, progress))}
  >
    <WoodSection mold={mold} place={place}/>
    <g class="number" transform={paths.moved_to(hub(mold, place))}>
      <path transform={paths.turned_to(mold.sections[place].pull)} d="M0,-96 L30,-54 L-30,-54Z"/>
      <circle r="46"/>
      <text y="20">"{place + 1}"</text>
    </g>
  </g>
}

// Where the torn pastry was, and a shadow of the section that took it.
view Wound(mold: Mold, place: Int, turn: Turn) {
  <polygon
    class="shadow"
    data-wood={mold.sections[place].wood}
    points={paths.section_points(mold, place)}
  />
  <path class="wound" d={paths.pieces(turn.tears.flat_map(tear => tear.pieces))}/>
}

// Pastry that's reached at the same moment moves as one scrap.
view Scraps(mold: Mold, place: Int, turn: Turn, progress: F64) {
  live scraps = turn.tears
    .group_by(tear => tear.gap.round().to_int_clamped(0, max_gap))
    .map((gap, tears) => (gap, paths.pieces(tears.flat_map(tear => tear.pieces))))

  for (gap, shape) in @scraps key gap {
    pushed = playback.pushed(turn, F64(gap), progress)
    <g
      class="scrap"
      class.loose={pushed > 0.0}
      transform={paths.moved_to(unit(mold.sections[place].pull) * pushed)}
    >
      <Pastry number={(place + 1) * (max_gap + 1) + gap} shape={shape}/>
    </g>
  }
}

// No gap is wider than the block.
const max_gap = 2 * block_radius

// Part of the cake. Each needs a `number` of its own, for its mask's id. The mask's outline covers
// the hairlines that would show between the pieces.
view Pastry(number: Int, shape: Str) {
  <mask id="pastry-{number}">
    <path d={shape} fill="#fff" stroke="#fff" stroke-width="3" stroke-linejoin="round"/>
  </mask>
  <use href="#cake" mask="url(#pastry-{number})"/>
}
