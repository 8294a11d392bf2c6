// Plays the engine's runs one after another. The game itself never waits for them, so a quick
// player loses no presses, and the picture catches up.
import ./scene { Run }
import ./sound

var runs: List<Run> = []

// How far the current run has got, from 0 to 1.
pub var progress = 0.0

pub live current: Run? = @runs.first()
pub live is_moving = not @runs.is_empty()

pub fn add(run: Run) {
  sound.set_off(run)
  if Window.matches_media("(prefers-reduced-motion: reduce)") {
    sound.arrive(run)
  } else {
    @runs.push(run)
  }
}

pub fn stop() {
  @runs.clear()
  @progress = 0.0
}

// The engine hurries when other runs are waiting.
fn duration_ms(run: Run) -> F64 {
  if run.after.engine is :away { 3200.0 } else { 850.0 / F64(@runs.size).sqrt() }
}

fn advance(elapsed_ms: F64) {
  run = @current else return
  @progress += elapsed_ms / duration_ms(run)
  if @progress < 1.0 { return }
  @progress = 0.0
  sound.arrive(@runs.remove(0))
}

task drive {
  run while @is_moving

  var last_frame = await Window.next_frame()
  loop {
    now = await Window.next_frame()
    advance(now - last_frame)
    last_frame = now
  }
}
