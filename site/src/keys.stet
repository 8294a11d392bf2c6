// The keyboard's commands.
import widgets/shortcuts { Command }
import ./narration
import ./panels
import ./play
import ./stage

pub type Order = push_in | pull_out | step(Int) | go_to(Int) | undo | restart | hint | help

var listener = shortcuts.Listener()

// The arrows follow the tracks, whichever way those run.
pub live commands = if stage.shape == :wide {
  commands_with("right", "left", "up", "down")
} else {
  commands_with("down", "up", "left", "right")
}

fn commands_with(inward: Str, outward: Str, nearer: Str, further: Str) -> List<Command<Order>> {
  var all: List<Command<Order>> = [
    Command { id: Order.push_in, label: "Push in", keys: inward },
    Command { id: Order.pull_out, label: "Pull out", keys: outward },
    Command { id: Order.step(-1), label: "Previous siding, or a car fewer", keys: nearer },
    Command { id: Order.step(1), label: "Next siding, or a car more", keys: further },
    Command { id: Order.undo, label: "Undo", keys: "z" },
    Command { id: Order.restart, label: "Restart", keys: "shift+r" },
    Command { id: Order.hint, label: "Hint", keys: "h" },
    Command { id: Order.help, label: "How to play", keys: "?" },
  ]
  for siding in 0..play.game.settled.sidings.size {
    letter = narration.letter(siding)
    all.push(Command {
      id: Order.go_to(siding),
      label: "Go to siding {letter}",
      keys: letter.lower_ascii(),
    })
  }

  all
}

pub fn press(event: KeyEvent) {
  order = @listener.press(event, @commands) else return
  match order {
    :push_in => play.push_in()
    :pull_out => play.pull_out(play.cut)
    :step(change) => play.step(change)
    :go_to(siding) => play.go_to(siding)
    :undo => play.undo()
    :restart => play.restart()
    :hint => play.ask_for_hint()
    :help => panels.show(:help)
  }
}
