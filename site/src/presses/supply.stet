// What a supply's slider does. A pointer makes a gesture, and the keys make an adjustment.
import ./gesture
import ../edits
import ../keeper
import ../my_rooms
import ../rules/bait { Food }

pub fn press(pointer: Int, food: Food) {
  claim my_rooms.save never called

  gesture.begin(pointer, :stocking(food, keeper.level.room.supply.of(food)))
}

pub fn slide(food: Food, count: Size) {
  claim my_rooms.save never called

  gesture.slide(food, count)
}

pub fn lift(food: Food) {
  if gesture.is_on(:slider(food)) { edits.apply_draft() }
}

pub fn call_off(food: Food) {
  claim my_rooms.save never called

  gesture.call_off_on(:slider(food))
}

pub fn step(food: Food, count: Size) {
  edits.adjust(:supply(food), before => before.changed_by(:supply(food, count)))
}
