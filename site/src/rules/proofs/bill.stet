// A bill starts with a line for every kind of pottery, and then drops those that count nothing.
part of bill

spec fn is_every_line(lines: [Line], breakages: [Breakage]) -> Bool {
  lines.size == Pottery.all.size
    and every i, line in lines { line.kind == Pottery.all[i] and is_line_for(line, breakages) }
}

proof fn lines_add_up(lines: [Line], breakages: [Breakage]) {
  require is_every_line(lines, breakages)
  claim lines.filter(line => line.count > 0).sum(line => line.amount)
    == breakages.sum(it => it.vase.kind.price)

  adds_up_by_kind(breakages)
  prove lines.sum(line => line.amount)
    == lines[0].amount + lines[1].amount + lines[2].amount + lines[3].amount
}

proof fn adds_up_by_kind(breakages: [Breakage]) {
  claim breakages.sum(it => it.vase.kind.price)
    == owed_for(:jug, breakages)
      + owed_for(:delft, breakages)
      + owed_for(:urn, breakages)
      + owed_for(:ming, breakages)
}

spec fn owed_for(kind: Pottery, breakages: [Breakage]) -> Int {
  breakages.count(it => it.vase.kind == kind) * kind.price
}

proof fn no_line_is_missing(lines: [Line], breakages: [Breakage]) {
  require is_every_line(lines, breakages)

  spec kept = lines.filter(line => line.count > 0)
  claim every broken in breakages {
    any line in kept { line.kind == broken.vase.kind }
  }
}
