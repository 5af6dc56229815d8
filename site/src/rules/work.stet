// All that one step of Undo brings back.
import ./made_room { MadeRoom }
import ./trails { Trails }

// `made` is none in the palace's ten rooms.
pub data Work { trails: Trails, made: MadeRoom? = none }
