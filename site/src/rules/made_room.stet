// A room that someone has made, with the best that has been done in it.
import unicode
import ./bait { Bait }
import ./layout { Layout }
import ./plan { Plan }
import ./replay { Replay }
import ./score { Stars, stars_for }

pub const longest_name = 40

pub type Name = Text where 1 <= it.char_count() <= longest_name

// Spaces round a name don't count, so a blank one is refused.
pub fn name_from(typed: Str) -> Name? { Name.of(unicode.trim(typed)) }

// `friends_record` is one that the keeper has yet to match. It stands beside `record` and not in
// its place, since it comes from a link, and a link mustn't change what's saved.
pub type MadeRoom {
  pub readonly name: Name,
  pub readonly layout: Layout,
  pub readonly record: Plan? = none,
  pub readonly friends_record: Plan? = none,
  pub readonly stars: Stars = 0,
}
  // A record is for this very room, and really wins there.
  claim if @record is some(best) { best.room == @layout.room() and wins(Replay.of(best)) }
  claim if @friends_record is some(theirs) {
    theirs.room == @layout.room() and wins(Replay.of(theirs))
  }

  // A friend's record never stands over one of the keeper's that's as good.
  claim if @friends_record is some(theirs) and @record is some(own) {
    theirs.baits.size < own.baits.size
  }

fn wins(walked: Replay) -> Bool { walked.ending == :asleep and walked.breakages.is_empty() }

fn has_fewer_baits(laid: Plan, than: Plan?) -> Bool {
  if than is some(best) { laid.baits.size < best.baits.size } else { true }
}

pub fn MadeRoom.new(name: Name, built: Layout) -> MadeRoom {
  claim result.name == name and result.layout == built
  claim result.record is none and result.friends_record is none and result.stars == 0

  MadeRoom { name, layout: built }
}

// The room with a record from outside, as from a link. This gives none unless every one of the
// baits can be laid, and they win.
pub fn MadeRoom.won_by(self, baits: [Bait]) -> MadeRoom? {
  claim if result is some(won) {
    won.record?.baits == baits and (won.name, won.layout, won.stars) == (@name, @layout, @stars)
  }

  claim result?.friends_record is none

  best = Plan.of(@layout.room(), baits)
  if best.baits == baits and wins(Replay.of(best)) {
    MadeRoom { ..self, record: best, friends_record: none }
  } else {
    none
  }
}

pub fn MadeRoom.with_stars(self, stars: Stars) -> MadeRoom { MadeRoom { ..self, stars } }

// The record that sets the limit, that Hint chalks and that a link passes on.
pub fn MadeRoom.to_beat(self) -> Plan? {
  // It's the better of the keeper's and a friend's.
  claim result == @record or result == @friends_record
  claim if @record is some(own) { result is some(best) and best.baits.size <= own.baits.size }
  claim if @friends_record is some(theirs) {
    result is some(best) and best.baits.size <= theirs.baits.size
  }

  if @friends_record is none { @record } else { @friends_record }
}

// Takes note of a friend's record, if it wins here and is better than the one to beat.
pub fn MadeRoom.hear_of(edit self, theirs: Plan) {
  spec walked = Replay.of(theirs)
  spec wins_here =
    theirs.room == (old @layout).room() and walked.ending == :asleep and walked.breakages.is_empty()
  spec is_fewer = if old @to_beat() is some(best) {
    theirs.baits.size < best.baits.size
  } else {
    true
  }

  claim if wins_here and is_fewer {
    @friends_record == theirs
  } else {
    @friends_record == old @friends_record
  }

  // It costs the keeper nothing that's saved, and never takes the place of a better record.
  claim (@name, @layout, @record, @stars) == old (@name, @layout, @record, @stars)
  claim if old @to_beat() is some(best) { @to_beat() == best or @par() < best.baits.size }

  if theirs.room != @layout.room() or not has_fewer_baits(theirs, @to_beat()) { return }
  if wins(Replay.of(theirs)) { @friends_record = theirs }
}

// The third star's limit. Until there's a record, any walk that wins will set one.
pub fn MadeRoom.par(self) -> Int {
  @to_beat()?.baits.size else @layout.supply.seed + @layout.supply.mice
}

// Takes note of a walk. One that was laid before the room changed counts for nothing.
pub fn MadeRoom.score(edit self, laid: Plan) {
  spec is_here = laid.room == (old @layout).room()
  spec walked = Replay.of(laid)
  spec is_fewer = if old @record is some(best) { laid.baits.size < best.baits.size } else { true }

  claim @name == old @name and @layout == old @layout
  claim if is_here and is_fewer and walked.ending == :asleep and walked.breakages.is_empty() {
    @record == laid
  } else {
    @record == old @record
  }

  // A friend's record goes when it's matched, and that walk is then the one to beat.
  claim if old @friends_record is some(theirs)
      and is_here
      and stars_for(walked, theirs.baits.size) == 3 {
    @friends_record is none and @record == laid
  } else {
    @friends_record == old @friends_record
  }

  claim @stars == if is_here { max(old @stars, stars_for(walked, @par())) } else { old @stars }

  if laid.room != @layout.room() { return }
  outcome = Replay.of(laid)
  if wins(outcome) and has_fewer_baits(laid, @record) {
    if @friends_record is some(theirs) and laid.baits.size <= theirs.baits.size {
      @friends_record = none
    }

    @record = laid
  }

  @stars = max(@stars, stars_for(outcome, @par()))
}

pub fn MadeRoom.renamed(self, name: Name) -> MadeRoom {
  claim result.name == name
  claim (result.layout, result.record, result.stars) == (@layout, @record, @stars)
  claim result.friends_record == @friends_record

  MadeRoom { ..self, name }
}

pub fn MadeRoom.rebuilt(self, built: Layout) -> MadeRoom {
  claim result.name == @name and result.layout == built
  claim if built == @layout {
    result == self
  } else {
    result.record is none and result.friends_record is none and result.stars == 0
  }

  if built == @layout { self } else { MadeRoom(@name, built) }
}

// Whoever lays a room's record to beat there gets three stars.
pub proof fn record_earns_three_stars(made: MadeRoom, best: Plan) {
  require made.to_beat() == best
  claim if made.layout.room() returns room {
    if Replay.of(best) returns walked { best.room == room and stars_for(walked, made.par()) == 3 }
  }
}
