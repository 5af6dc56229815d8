// The rooms that the keeper has made or kept. Each is stored under a key of its own, so that saving
// one can't lose another, whatever other tabs are doing.
import json { Json }
import storage
import uuid
import widgets/toasts
import ./rules/layout { Layout }
import ./rules/layout_text
import ./rules/made_room { MadeRoom, Name }
import ./rules/plan { Plan }
import ./rules/score { Stars }
import ./rules/trail_text
import ./rules/trails { Trails }
import ./rules/work { Work }

pub const most_rooms = 30

// `record` is empty if there's none, since no walk wins without bait.
pub data SavedRoom { name: Name, layout: Text, record: Text, stars: Stars, trails: Text }
pub SavedRoom is Json

// A friend's trails are left out.
pub fn SavedRoom.of(made: MadeRoom, own: Plan) -> SavedRoom {
  SavedRoom {
    name: made.name,
    layout: layout_text.write(made.layout),
    record: trail_text.write(made.record?.baits else []),
    stars: made.stars,
    trails: trail_text.write(own.baits),
  }
}

// This gives none in the palace's ten rooms.
pub fn SavedRoom.of_work(work: Work) -> SavedRoom? { SavedRoom.of(try work.made, work.trails.own) }

pub fn SavedRoom.opened(self) -> Work? {
  made = MadeRoom(@name, try layout_text.read(@layout)).with_stars(@stars)
  own = Plan.of(made.layout.room(), trail_text.read(@trails) else [])
  Work { trails: Trails(own), made: made.won_by(trail_text.read(@record) else []) else made }
}

live rooms = storage.records<SavedRoom>("two-baits-rooms")

pub data Entry { key id: Text, name: Text, layout: Layout, stars: Stars }

pub live is_loading = @rooms.is_loading

// The ids sort by age, so the oldest room is first.
pub live entries = @rooms.all.keys().sorted().filter_map(id => {
  room = try saved(id)
  Entry { id, name: room.name, layout: try layout_text.read(room.layout), stars: room.stars }
})

pub fn saved(id: Str) -> SavedRoom? { @rooms.all.get(id) }

// Returns the new room's id, or else says why there can't be another.
pub fn add(room: SavedRoom) -> Text? {
  if @entries.size >= most_rooms {
    toasts.show(
      "You have {most_rooms} rooms, which is all that you can keep. Delete one to make space.",
      kind: :warning,
    )
    return none
  }

  id = "{uuid.v7_after(uuid.parse(@entries.last()?.id else ""), Clock.now(), Random.bytes(16))}"
  @rooms.set(id, room)
  id
}

pub fn save(id: Str, room: SavedRoom) { @rooms.change(id, it => it = copy room) }

pub fn delete(id: Str) { @rooms.remove(id) }
