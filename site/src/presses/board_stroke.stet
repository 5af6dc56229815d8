// A stroke on the board, of either kind, with the draft that it has made so far.
import ../rules/building { BuildStroke }
import ../rules/geometry { Point }
import ../rules/plan { Plan }
import ../rules/stroke { Stroke, Tool }
import ../rules/work { Change }

pub type BoardStroke = baiting(stroke: Stroke, draft: Plan) | building(BuildStroke)

pub fn begin_baiting(tool: Tool, take draft: Plan, at: Point) -> BoardStroke {
  stroke = Stroke.begin(tool, edit draft, at)
  :baiting(stroke, draft)
}

pub fn BoardStroke.drag(edit self, to: Point) {
  match edit self {
    :baiting(stroke, draft) => stroke.drag(edit draft, to)
    :building(stroke) => stroke.drag(to)
  }
}

pub fn BoardStroke.finish(edit self, at: Point) {
  match edit self {
    :baiting(stroke, draft) => stroke.finish(edit draft, at)
    :building(stroke) => stroke.drag(at)
  }
}

pub fn BoardStroke.change(self) -> Change {
  match self {
    :baiting(_, draft) => :trails(draft)
    :building(stroke) => :layout(stroke.draft)
  }
}

// Why it did less than it was asked to. `before` is what was on the floor when it began.
pub fn BoardStroke.excuse(self, before: Plan) -> Text? {
  match self {
    :baiting(stroke, draft) => match try stroke.refusal {
      :none_left(:seed) => "That's all the seed. Sweep some up to use it again."
      :none_left(:mouse) => "That's all the mice. Sweep some up to use them again."
      :no_space => if draft == before { "Bait has to go on open floor." } else { none }
    }
    :building(stroke) => if stroke.is_blocked {
      "The griffin and its bed can't overlap."
    } else {
      none
    }
  }
}
