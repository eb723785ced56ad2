// The red marks, on the faces that tore the cake and the edges that stopped a section.
import ../layout { extent, hub }
import ../playback
import ../rules/compass { toward }
import ../rules/geometry { Edge, Point }
import ../rules/mold { Mold }
import ../rules/opening { Turn }
import ../trial { Trial }
import ./fan { arrowhead }
import ./handle_sizes { Dot, arrowhead_outline, corner_dot, peg_ring, pivot, seam_ring }
import ./paths
import ./red_mark { RedMark }

// The mark of an edge that's shorter than this is wider.
const full_mark_length = 100.0

// Each hole is the size of its handle, but for these two. A peg's is a little smaller than its
// ring, and an arrowhead's is a little wider than its outline.
const peg_hole = Dot { ..peg_ring, radius: peg_ring.radius - 2.0 }
const arrowhead_hole_width = arrowhead_outline + 5.0

data Mark { edge: Edge, kind: Literal }

// Each is made once its section has slid far enough to reach it.
fn marks_by(turns: [Turn], time: F64) -> List<Mark> {
  var marks = List<Mark>()
  for place, turn in turns {
    progress = playback.progress(time, place)
    reached = playback.reach(turn, progress)
    for tear in turn.tears {
      if progress > 0.0 and tear.gap <= reached {
        marks.push(Mark { edge: tear.face.edge, kind: "hook" })
      }
    }

    if turn.jam is some(jam) and playback.has_jammed(turn, progress) {
      marks.push(Mark { edge: jam.obstacle, kind: "jam" })
    }
  }

  marks
}

pub view Blame(turns: [Turn], time: F64) {
  <g class="marks">
    for i, mark in marks_by(turns, time) key i {
      <RedMark class="blame {mark.kind}" edge={mark.edge} full_length={full_mark_length}/>
    }
  </g>
}

// The marks of a closed mold, which go over everything else on it.
pub view BlameOverHandles(tried: Trial, time: F64) {
  <mask id="handle-holes" maskUnits="userSpaceOnUse" x="-50%" y="-50%">
    <Holes mold={tried.mold} marks={marks_by(tried.opening.turns, time)}/>
  </mask>
  <g mask="url(#handle-holes)"><Blame turns={tried.opening.turns} time={time}/></g>
}

// Where the corners, the rings at the seams' ends, the arrowheads' outlines and the sections'
// numbers show through the marks. However they crowd an edge, its middle half is left red.
view Holes(mold: Mold, marks: [Mark]) {
  <circle class="solid" r={extent}/>
  for corner, point in mold.cake.corners() key corner {
    <circle class="hole" cx={point.x} cy={point.y} r={corner_dot.outer_radius()}/>
  }
  for section in mold.sections key section.wood {
    <RingHole at={mold.cake.corner(section.corner)} ring={seam_ring}/>
    <RingHole at={toward(section.peg)} ring={peg_hole}/>
  }
  for place, section in mold.sections key section.wood {
    <g transform="{paths.moved_to(hub(mold, place))} {paths.turned_to(section.pull)}">
      <path class="outlined" d={arrowhead} fill="none" stroke-width={arrowhead_hole_width}/>
      <circle class="hole" r={pivot.outer_radius()}/>
    </g>
  }
  for i, mark in marks key i { <MiddleHalf edge={mark.edge}/> }
}

// Only the ring itself is a hole, so a mark still shows inside it.
view RingHole(at: Point, ring: Dot) {
  <circle class="solid outlined" cx={at.x} cy={at.y} r={ring.radius} stroke-width={ring.outline}/>
}

// `pathLength` makes the edge count as 4 long, whatever its real length. So a dash of 2 that starts
// 1 along is its middle half, and the gap of 4 leaves no room for a second dash.
view MiddleHalf(edge: Edge) {
  <path
    class="middle-half"
    d={paths.lines([edge])}
    pathLength="4"
    stroke-dasharray="2 4"
    stroke-dashoffset="-1"
  />
}
