// Playing by keyboard.
import widgets/shortcuts { Command }
import ./choosing
import ./current
import ./hint
import ./look_back
import ./play
import ./rules/grid { Direction }

pub type Order = go(Direction) | next_thing | eat | undo | hint

pub const commands: List<Command<Order>> = [
  Command { id: Order.go(:left), label: "Shuffle or slide left", keys: "left" },
  Command { id: Order.go(:right), label: "Shuffle or slide right", keys: "right" },
  Command { id: Order.go(:wall), label: "Shuffle or slide toward the wall", keys: "up" },
  Command { id: Order.go(:drop), label: "Shuffle or slide toward the drop", keys: "down" },
  Command { id: Order.next_thing, label: "Reach for the next thing", keys: "r" },
  Command { id: Order.eat, label: "Eat it", keys: "e" },
  Command { id: Order.undo, label: "Undo", keys: "u" },
  Command { id: Order.hint, label: "Hint", keys: "h" },
]

pub type Browse = previous | next | done

pub const look_back_commands: List<Command<Browse>> = [
  Command { id: Browse.previous, label: "Look back at the previous turn", keys: "left" },
  Command { id: Browse.next, label: "Look back at the next turn", keys: "right" },
  Command { id: Browse.done, label: "Stop looking back", keys: "escape" },
]

var listener = shortcuts.Listener()

live available = commands.filter(command => not current.is_over or command.id == :undo)

pub fn press(event: KeyEvent) {
  if look_back.is_open { return browse(event) }

  order = @listener.press(event, @available) else return

  // A key that's held down would otherwise go on into the next climber's turn.
  if event.repeat { return }
  if current.can_choose or order == :undo { obey(order) }
}

fn browse(event: KeyEvent) {
  order = @listener.press(event, look_back_commands) else return
  match order {
    :previous => look_back.previous()
    :next => look_back.next()
    :done => look_back.close()
  }
}

fn obey(order: Order) {
  match order {
    :go(direction) => choose_by(direction)
    :eat => choose_by(none)
    :next_thing => hold_next()
    :undo => play.undo()
    :hint => hint.ask()
  }
}

fn choose_by(direction: Direction?) {
  if choosing.choices.first_where(tried => tried.direction() == direction) is some(tried) {
    play.choose(tried)
  }
}

fn hold_next() {
  after_held =
    choosing.reachable.find_where(thing => thing == choosing.held).map(at => at + 1) else 0
  thing = (choosing.reachable.get(after_held) else choosing.reachable.first()) else return
  if thing != choosing.held { choosing.hold(thing) }
}
