// The sounds of a replay, as notes to play.
import ./rules/replay { Replay }

pub type Cue = peck | squeak | crash | lullaby | grumble

// What's heard as a replay goes on from step `after` to step `until`.
pub fn cues_between(replay: Replay, after: Int, until: Int) -> List<Cue> {
  var cues = List<Cue>()
  for meal in replay.walk.meals {
    if after < meal.step <= until {
      cues.push(if replay.walk.plan.baits[meal.bait].food == :seed { :peck } else { :squeak })
    }
  }

  if replay.breakages.any(it => after < it.step <= until) { cues.push(:crash) }

  // The ending is heard just after the last step, so that a walk with no steps has one too.
  if after <= replay.walk.last_step() < until {
    cues.push(if replay.ending == :asleep { :lullaby } else { :grumble })
  }

  cues
}

// Times are in seconds. The pitch slides from `hertz` to `bend` times that.
pub data Note { hertz: F64, length: F64, delay: F64 = 0.0, bend: F64 = 1.0, volume: F64 = 0.1 }

pub fn notes_of(cue: Cue) -> List<Note> {
  match cue {
    :peck => [Note { hertz: 740.0, length: 0.07, bend: 0.6 }]
    :squeak => [Note { hertz: 1300.0, length: 0.09, bend: 1.5, volume: 0.04 }]
    :crash => [Note { hertz: 190.0, length: 0.15, bend: 0.4, volume: 0.25 }].list()
      + run([3140.0, 4410.0, 2330.0, 5270.0, 3720.0, 2890.0], gap: 0.035, length: 0.25)
    :lullaby => run([659.3, 659.3, 784.0, 659.3, 784.0, 1046.5], gap: 0.22, length: 0.9)
    :grumble => [
      Note { hertz: 196.0, length: 0.25, bend: 0.9, volume: 0.25 },
      Note { hertz: 165.0, length: 0.6, delay: 0.22, bend: 0.7, volume: 0.25 },
    ]
  }
}

fn run(pitches: [F64], gap: F64, length: F64) -> List<Note> {
  List.filled_by(pitches.size, i => Note {
    hertz: pitches[i],
    length,
    delay: gap * F64(i),
    volume: 0.07,
  })
}
