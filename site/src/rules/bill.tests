import ./helpers { at }

fn broken(kinds: [Pottery]) -> List<Breakage> {
  kinds.map(kind => Breakage { vase: Vase { kind, at: at(0, 0) }, step: 0 })
}

test "the bill has a line for each kind at its price, the cheapest first" {
  bill = bill_for(broken([:ming, :jug, :urn, :ming, :delft, :jug, :jug]))
  expect bill.lines.map(line => (line.kind, Int(line.count), line.amount))
    == [(Pottery.jug, 3, 45), (:delft, 1, 120), (:urn, 1, 450), (:ming, 2, 4000)]
  expect bill.total == 4615
}
