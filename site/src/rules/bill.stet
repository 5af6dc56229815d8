// What was broken on a walk, and what that costs.
import ./body { comes_within }
import ./room { Pottery, Vase, vase_radius }
import ./walk { Frame }

part proofs/bill

pub data Breakage { vase: Vase, step: Size }

// A vase breaks at the first step on which the griffin touches it, and can't break again.
pub fn find_breakages(vases: [Vase], frames: [Frame]) -> List<Breakage> {
  claim are_breakages(result, vases, frames)

  var found = List<Breakage>()
  for vase in vases {
    if frames.find_where(frame => breaks(frame, vase)) is some(step) {
      found.push(Breakage { vase, step })
    }
  }

  found
}

fn breaks(frame: Frame, vase: Vase) -> Bool { frame.body.touches(vase.at, vase_radius) }

// The rule itself: each vase that's ever touched is listed once, with the step of its first touch,
// and nothing else is listed.
pub spec fn are_breakages(listed: [Breakage], vases: [Vase], frames: [Frame]) -> Bool {
  listed.map(it => it.vase) == vases.filter(vase => frames.any(frame => is_touched(vase, frame)))
    and every breakage in listed { is_first_touch(breakage, frames) }
}

spec fn is_first_touch(breakage: Breakage, frames: [Frame]) -> Bool {
  breakage.step < frames.size
    and is_touched(breakage.vase, frames[breakage.step])
    and every earlier in 0..breakage.step { not is_touched(breakage.vase, frames[earlier]) }
}

// There's 15 cm of flesh around the spine, and a vase is 13 cm from its middle to its rim.
pub spec fn is_touched(vase: Vase, frame: Frame) -> Bool { comes_within(280, vase.at, frame.body) }

pub data Line { key kind: Pottery, count: Size, amount: Int }

pub data Bill { lines: List<Line>, total: Int }

// There's a line for each kind of pottery that was broken, the cheapest first.
pub fn bill_for(breakages: [Breakage]) -> Bill {
  claim is_bill_for(result, breakages)

  every_line = Pottery.all.map(kind => line_for(kind, breakages))
  proof lines_add_up(every_line, breakages)
  proof no_line_is_missing(every_line, breakages)
  lines = every_line.filter(line => line.count > 0)
  Bill { lines, total: breakages.sum(it => it.vase.kind.price) }
}

fn line_for(kind: Pottery, breakages: [Breakage]) -> Line {
  claim result.kind == kind and is_line_for(result, breakages)

  count = breakages.count(it => it.vase.kind == kind)
  Line { kind, count, amount: count * kind.price }
}

// Each breakage is charged once, at its price, and the total is just what the lines add up to.
pub spec fn is_bill_for(bill: Bill, breakages: [Breakage]) -> Bool {
  bill.total == breakages.sum(it => it.vase.kind.price)
    and bill.total == bill.lines.sum(line => line.amount)
    and (every line in bill.lines { line.count > 0 and is_line_for(line, breakages) })
    and every broken in breakages {
      any line in bill.lines { line.kind == broken.vase.kind }
    }
}

spec fn is_line_for(line: Line, breakages: [Breakage]) -> Bool {
  line.count == breakages.count(it => it.vase.kind == line.kind)
    and line.amount == line.count * line.kind.price
}
