// The three kinds of room that can be open, and what the browser has for each.
import ./levels { levels }
import ./my_rooms
import ./progress
import ./rules/trails { Trails }
import ./rules/work { Work }

// One of the palace's ten rooms, one that the keeper has saved, or one that's only from a link.
pub type Place = palace(Size) | mine(id: Text) | friends_room

// Made rooms take a moment to load, so the page always starts in one of the ten.
pub fn first_place() -> Place {
  :palace(levels.find_where(level => level.id == progress.last_room()) else 0)
}

// This gives none for a made room that has gone or can't be read, and for a friend's room.
pub fn load(place: Place) -> Work? {
  match place {
    :palace(index) => Work { trails: Trails(progress.saved_plan(levels[index])) }
    :mine(id) => (try my_rooms.saved(id)).opened()
    :friends_room => none
  }
}

// Makes this the room that a reload comes back to.
pub fn save_as_last(place: Place) {
  match place {
    :palace(index) => progress.save_room(levels[index].id)
    :mine(id) => progress.save_room(id)
    :friends_room => {}
  }
}
