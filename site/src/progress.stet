// What's kept in the browser from one visit to the next.
import json { Json }
import storage
import ./levels { Level, levels }
import ./rules/score { Stars }

// The key is a level's id.
data Saved { stars: Map<Text, Stars> = Map() }
Saved is Json

live saved = storage.slot("two-baits", Saved {})

pub live total_stars = levels.sum(level => best_stars(level))

pub fn best_stars(level: Level) -> Stars { @saved.value.stars.get(level.id) else 0 }

pub fn award(level: Level, stars: Stars) {
  if stars > best_stars(level) {
    @saved.change(it => it.stars[level.id] = max(stars, it.stars.get(level.id) else 0))
  }
}
