// The keyboard's shortcuts. The help dialog lists them from here.
import widgets/shortcuts { Command, Keys }
import ./edits
import ./hint
import ./keeper
import ./playback
import ./rules/building { BuildTool }
import ./rules/stroke { Tool }
import ./workshop

pub type Action =
  | pick(Tool)
  | release
  | pause
  | hint
  | undo
  | redo
  | cancel
  | build
  | build_with(BuildTool)

pub const commands: List<Command<Action>> = [
  Command { id: :pick(:seed), label: "Birdseed", keys: "1" },
  Command { id: :pick(:mice), label: "Toy mice", keys: "2" },
  Command { id: :pick(:hand), label: "Move", keys: "3" },
  Command { id: :pick(:broom), label: "Sweep", keys: "4" },
  Command { id: :release, label: "Release, or go back", keys: "r" },
  Command { id: :pause, label: "Play or pause", keys: "p" },
  Command { id: :hint, label: "Hint", keys: "h" },
  Command { id: :cancel, label: "Cancel", keys: "escape" },
  Command { id: :undo, label: "Undo", keys: "mod+z" },
  Command { id: :redo, label: "Redo", keys: "mod+shift+z" },
]

pub const build_command = Command { id: Action.build, label: "Build, or play", keys: "w" }

// These take the digits while a room is being built.
pub const building_commands: List<Command<Action>> = List.filled_by(workshop.tools.size, index => {
  tool = workshop.tools[index]
  keys: Keys = ["1", "2", "3", "4", "5", "6", "7", "8", "9", "0", "g", "b"][index]
  Command { id: Action.build_with(tool), label: workshop.title_of(tool), keys }
})

live available = (if keeper.is_building { building_commands } else { [] })
  + (if keeper.can_build { [build_command].list() } else { [] })
  + commands

var listener = shortcuts.Listener()

pub fn key_down(event: KeyEvent) {
  chosen = @listener.press(event, @available) else return

  // Only Undo and Redo go on acting while their keys are held.
  if not event.repeat or chosen is :undo | :redo { perform(chosen) }
}

fn perform(chosen: Action) {
  // The rest work on the trails, so they leave a replay first.
  if chosen is not :release | :pause { playback.close() }

  match chosen {
    :release => playback.release_or_close()
    :pause => if playback.replay is not none { playback.play_or_pause() }
    :pick(tool) => keeper.pick(tool)
    :hint => hint.switch()
    :undo => edits.undo()
    :redo => edits.redo()
    :cancel => keeper.end_open_edit()
    :build => workshop.build_or_play()
    :build_with(tool) => workshop.pick(tool)
  }
}
