// What's kept in the browser from one visit to the next.
import json { Json }
import storage
import ./levels { Level, levels }
import ./rules/plan { Plan }
import ./rules/score { Stars }
import ./rules/trail_text

// Each room is named by its level's id, though `room` may be a made room's.
data Saved { room: Text = "", stars: Map<Text, Stars> = Map(), trails: Map<Text, Text> = Map() }
Saved is Json

live saved = storage.slot("two-baits", Saved {})

// A tab that's frozen in the background isn't told of what other tabs save.
task catch_up {
  loop {
    await Window.wait_for(["visibilitychange"])
    @saved.read_again()
  }
}

pub live total_stars = levels.sum(level => best_stars(level))

pub fn best_stars(level: Level) -> Stars { @saved.value.stars.get(level.id) else 0 }

pub fn award(level: Level, stars: Stars) {
  if stars > best_stars(level) {
    @saved.change(it => it.stars[level.id] = max(stars, it.stars.get(level.id) else 0))
  }
}

// The id of the room that was last visited.
pub fn last_room() -> Text { @saved.value.room }

pub fn save_room(id: Str) {
  if id != last_room() { @saved.change(it => it.room = id) }
}

pub fn saved_plan(level: Level) -> Plan {
  Plan.of(level.room, trail_text.read(@saved.value.trails.get(level.id) else "") else [])
}

pub fn save_plan(level: Level, plan: Plan) {
  text = trail_text.write(plan.baits)
  @saved.change(it => it.trails[level.id] = copy text)
}
