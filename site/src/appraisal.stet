// Whether an outline that's being drawn can be baked, and which edges are to blame if it can't.
import ./prospect { Puzzle }
import ./rules/cake { Cake, Flaw }
import ./rules/fewest { Survey }
import ./rules/geometry { Edge, Point, edges_around }
import ./rules/goal { Goal, Hopelessness }

pub type Appraisal =
  | unfinished
  | crossed(edges: List<Edge>)
  | hopeless(reason: Hopelessness, trapped: List<Edge>)
  | bakeable(Puzzle)

pub fn appraise(outline: [Point]) -> Appraisal {
  cake = Cake(outline) catch flaw { return appraise_flaw(outline, flaw) }
  survey = Survey(cake)
  match Goal.of(survey.fewest_sections()) {
    :at_least(goal) => :bakeable(Puzzle { cake, goal })
    :hopeless(reason) => :hopeless(reason, survey.trapped_edges().map(edge => cake.edges[edge]))
  }
}

fn appraise_flaw(outline: [Point], flaw: Flaw) -> Appraisal {
  match flaw {
    :too_few_corners => :unfinished
    :crossing(a, b) => {
      edges = edges_around(outline)
      :crossed([edges[a], edges[b]])
    }
    :too_many_corners | :too_wide => panic("a stroke keeps within the limits")
  }
}

pub fn Appraisal.faults(self) -> List<Edge> {
  match self {
    :crossed(edges) | :hopeless(_, edges) => edges
    :unfinished | :bakeable(_) => []
  }
}
