// The stars and the ticked compounds, as the browser keeps them.
import storage
import ./backup
import ./game { Game }
import ./logbook { Logbook }

live slot = storage.slot("logbook", Logbook {})

pub live log = @slot.value.joined(backup.known)

// The pre-backup page knows only the slot, so what it saves there is backed up too.
task back_up {
  restart on @slot.value

  backup.merge(@slot.value)
}

pub fn record(game: Game) { @slot.change(it => it.record(game)) }
