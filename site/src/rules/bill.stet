// What was broken on a walk, and what that costs.
import ./room { Pottery, Vase, vase_radius }
import ./walk { Frame }

pub data Breakage { vase: Vase, step: Size }

// A vase breaks at the first step on which the griffin touches it, and can't break again.
pub fn find_breakages(vases: [Vase], frames: [Frame]) -> List<Breakage> {
  claim result.map(it => it.vase) == vases.filter(vase => frames.any(frame => breaks(frame, vase)))

  var found = List<Breakage>()
  for vase in vases {
    if frames.find_where(frame => breaks(frame, vase)) is some(step) {
      found.push(Breakage { vase, step })
    }
  }

  found
}

fn breaks(frame: Frame, vase: Vase) -> Bool { frame.body.touches(vase.at, vase_radius) }

pub data Line { key kind: Pottery, count: Size, amount: Int }

pub data Bill { lines: List<Line>, total: Int }

// There's a line for each kind of pottery that was broken, the cheapest first.
pub fn bill_for(breakages: [Breakage]) -> Bill {
  lines = Pottery.all.map(kind => line_for(kind, breakages)).filter(line => line.count > 0)
  Bill { lines, total: breakages.sum(it => it.vase.kind.price) }
}

fn line_for(kind: Pottery, breakages: [Breakage]) -> Line {
  count = breakages.count(it => it.vase.kind == kind)
  Line { kind, count, amount: count * kind.price }
}
