import icons { Icon }
import ../doors { go_to }
import ../keeper
import ../levels { levels }
import ../progress
import ../rules/score { Stars, most_stars }

// What each star is for, with the first `stars` of them lit.
pub view Goals(title: Str, stars: Stars, laid: Int) {
  live goals: List<Text> = [
    "Get it to bed",
    "…breaking nothing",
    if keeper.lacks_record {
      "…with the fewest baits yet ({laid} laid)"
    } else {
      "…with at most {keeper.level.par.with_noun("bait", "baits")} ({laid} laid)"
    },
  ]

  <ol class="goals" aria-label="{title}: {stars} of {most_stars} stars">
    for index, goal in @goals key index {
      <li class.won={index < stars}><Icon name={icons.star}/>{goal}</li>
    }
  </ol>
}

pub view Challenge(baits: Int) {
  <p class="challenge" role="status">
    "A friend won this room with {baits.with_noun("bait", "baits")}. Can you match it?"
  </p>
}

pub view Onward(from: Size) {
  if from + 1 < levels.size {
    <button id="onward" class="primary go" on.click={go_to(:palace(from + 1))}>
      "Next room"<Icon name={icons.arrow_right}/>
    </button>
  } else {
    <p id="onward">
      "That's the last room. You have {progress.total_stars} of the palace's "
      "{most_stars * levels.size} stars."
    </p>
  }
}

// A made room leads on to no other.
pub view Record() {
  <p id="onward">
    if keeper.lacks_record {
      "This room has no record yet."
    } else {
      "This room's record is {keeper.level.par.with_noun("bait", "baits")}."
    }
  </p>
}
