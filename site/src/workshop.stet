// Making rooms, changing them and deleting them.
import widgets/dialog
import ./doors { go_to }
import ./edits
import ./keeper
import ./my_rooms { SavedRoom }
import ./playback
import ./rules/building { BuildTool, faced }
import ./rules/grid { Facing, Piece }
import ./rules/layout { Layout, Tile, all_tiles }
import ./rules/made_room { MadeRoom, Name, longest_name, name_from }
import ./rules/plan { Plan }

pub const tools: List<BuildTool> =
  all_tiles.map(it => BuildTool.paint(it)) + Piece.all.map(it => BuildTool.carry(it))

pub table title_of(chosen: BuildTool) -> Str {
  :paint(:floor)                => "Floor"
  :paint(:furnishing(:wall))    => "Wall"
  :paint(:furnishing(:table))   => "Table"
  :paint(:furnishing(:pool))    => "Water"
  :paint(:furnishing(:curtain)) => "Curtain"
  :paint(:furnishing(:carpet))  => "Carpet"
  :paint(:vase(kind))           => kind.title
  :carry(:griffin)              => "Griffin"
  :carry(:bed)                  => "Bed"
}

pub var tool = BuildTool.paint(:furnishing(:wall))

// How the griffin or the bed stands, if one of them is in hand.
pub live stance = if @tool is :carry(piece) { keeper.made?.layout.stance_of(piece) } else { none }

pub fn pick(chosen: BuildTool) { @tool = chosen }

pub fn face(facing: Facing) {
  keeper.end_open_edit()
  if @tool is :carry(piece) and keeper.made is some(room) {
    edits.apply(:layout(faced(room.layout, piece, facing)))
  }
}

// While what's typed isn't a name, the room goes by the one that it had.
pub fn rename(typed: Str) {
  edits.adjust(:name, before => if name_from(typed) is some(name) {
    before.renamed(name)
  } else {
    before
  })
}

pub fn build_or_play() {
  playback.close()
  keeper.set_building(not keeper.is_building)
}

pub fn open(id: Str) {
  go_to(:mine(id))
  keeper.set_building(true)
}

pub fn make_empty() -> Bool { make("New room", Layout.empty()) }

pub fn make_copy() -> Bool {
  name = "Copy of {keeper.level.title}".chars.list()
  make(
    name_from(name[..min(name.size, longest_name)].map(it => "{it}").join(""))
      else panic("a copy's name is cut to fit"),
    Layout.copy_of(keeper.level.room) else panic("every room can be copied"),
  )
}

// Returns false if there's no space for another room.
fn make(name: Name, built: Layout) -> Bool {
  id = my_rooms.add(SavedRoom.of(MadeRoom(name, built), Plan(built.room()))) else return false
  open(id)
  true
}

pub action ask_to_delete(id: Text, name: Text) {
  skip if running

  if await dialog.confirm(
    "Delete “{name}”?",
    detail: "Its trails, its record and its stars go with it, and Undo won't bring them back.",
    accept: "Delete",
    is_destructive: true,
  ) {
    if keeper.place == :mine(id) { go_to(:palace(0)) }
    my_rooms.delete(id)
  }
}
