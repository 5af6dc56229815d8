// A room that someone has made, with the best that has been done in it.
import unicode
import ./bait { Bait }
import ./layout { Layout }
import ./plan { Plan }
import ./replay { Replay }
import ./score { Stars, stars_for }

pub const longest_name = 40

pub type Name = Text where 1 <= it.char_count() <= longest_name

// Spaces round a name don't count, so a blank one is refused.
pub fn name_from(typed: Str) -> Name? { Name.of(unicode.trim(typed)) }

pub type MadeRoom {
  pub readonly name: Name,
  pub readonly layout: Layout,
  pub readonly record: Plan? = none,
  pub readonly stars: Stars = 0,
}
  // A record is for this very room, and really wins there.
  claim if @record is some(best) { best.room == @layout.room() and wins(Replay.of(best)) }

fn wins(walked: Replay) -> Bool { walked.ending == :asleep and walked.breakages.is_empty() }

pub fn MadeRoom.new(name: Name, built: Layout) -> MadeRoom {
  claim result.name == name and result.layout == built
  claim result.record is none and result.stars == 0

  MadeRoom { name, layout: built }
}

// The room with a record from outside, as from a link. This gives none unless every one of the
// baits can be laid, and they win.
pub fn MadeRoom.won_by(self, baits: [Bait]) -> MadeRoom? {
  claim if result is some(won) {
    won.record?.baits == baits and (won.name, won.layout, won.stars) == (@name, @layout, @stars)
  }

  best = Plan.of(@layout.room(), baits)
  if best.baits == baits and wins(Replay.of(best)) {
    MadeRoom { ..self, record: best }
  } else {
    none
  }
}

pub fn MadeRoom.with_stars(self, stars: Stars) -> MadeRoom { MadeRoom { ..self, stars } }

// The third star's limit. Until there's a record, any walk that wins will set one.
pub fn MadeRoom.par(self) -> Int {
  @record?.baits.size else @layout.supply.seed + @layout.supply.mice
}

// Takes note of a walk. One that was laid before the room changed counts for nothing.
pub fn MadeRoom.score(edit self, laid: Plan) {
  spec is_here = laid.room == (old @layout).room()
  spec walked = Replay.of(laid)
  spec is_fewer = if old @record is some(best) { laid.baits.size < best.baits.size } else { true }

  claim @name == old @name and @layout == old @layout
  claim if is_here and is_fewer and walked.ending == :asleep and walked.breakages.is_empty() {
    @record == laid
  } else {
    @record == old @record
  }

  claim @stars == if is_here { max(old @stars, stars_for(walked, @par())) } else { old @stars }

  if laid.room != @layout.room() { return }
  outcome = Replay.of(laid)
  if wins(outcome) and (@record is none or laid.baits.size < @par()) { @record = laid }
  @stars = max(@stars, stars_for(outcome, @par()))
}

pub fn MadeRoom.renamed(self, name: Name) -> MadeRoom {
  claim result.name == name
  claim (result.layout, result.record, result.stars) == (@layout, @record, @stars)

  MadeRoom { ..self, name }
}

pub fn MadeRoom.rebuilt(self, built: Layout) -> MadeRoom {
  claim result.name == @name and result.layout == built
  claim if built == @layout { result == self } else { result.record is none and result.stars == 0 }

  if built == @layout { self } else { MadeRoom(@name, built) }
}

// Whoever lays a room's record there gets three stars.
pub proof fn record_earns_three_stars(made: MadeRoom, best: Plan) {
  require made.record == best
  claim if made.layout.room() returns room {
    if Replay.of(best) returns walked { best.room == room and stars_for(walked, made.par()) == 3 }
  }
}
