// Playing from the keyboard.
import widgets/shortcuts { Command }
import ./hints
import ./lane { Direction }
import ./session

pub type Action = pick_previous | pick_next | move(Direction) | undo | start_over | hint

pub const commands: List<Command<Action>> = [
  Command { id: :pick_previous, label: "Pick to the left", keys: "left" },
  Command { id: :pick_next, label: "Pick to the right", keys: "right" },
  Command { id: :move(:up_left), label: "Up and left", keys: "q" },
  Command { id: :move(:up_right), label: "Up and right", keys: "e" },
  Command { id: :move(:left), label: "Left", keys: "a" },
  Command { id: :move(:right), label: "Right", keys: "d" },
  Command { id: :move(:down_left), label: "Down and left", keys: "z" },
  Command { id: :move(:down_right), label: "Down and right", keys: "c" },
  Command { id: :undo, label: "Undo", keys: "mod+z" },
  Command { id: :start_over, label: "Restart", keys: "shift+r" },
  Command { id: :hint, label: "Hint", keys: "h" },
]

var listener = shortcuts.Listener()

pub fn press(event: KeyEvent) {
  chosen = @listener.press(event, commands) else return
  match chosen {
    :pick_previous => pick_along(-1)
    :pick_next => pick_along(1)
    :move(direction) => session.move(direction)
    :undo => session.undo()
    :start_over => session.start_over()
    // If this repeated, it would ask for each step and make it, to the end of the level.
    :hint => if not event.repeat { hints.press() }
  }
}

// Goes through the team as they stand from left to right, and around at the ends.
fn pick_along(offset: Int) {
  row = session.game.team.sorted_by(climber => (climber.spot.across(), climber.spot.tier))
  outside = if offset > 0 { -1 } else { row.size }
  current = row.find_where(climber => session.selected == climber.person) else outside
  session.select(row[(current + offset).floor_mod(row.size)].person)
}
