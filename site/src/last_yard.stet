// Which yard the player was last in.
import storage
import ./jobs { Job }

// These show no notice if a save fails, since it would cover the one about the game.
live latest_slot = storage.slot("latest", "1", shows_notice: false)
live tab_slot = storage.slot("yard", "", area: :session, shows_notice: false)

// The code of the yard that was last chosen or played, in any tab.
pub live latest_code = @latest_slot.value

// Whether it's that yard, or the one that this tab was last in.
pub fn was_last_in(job: Job) -> Bool { job.code() == @tab_slot.value or job.code() == @latest_code }

pub fn set_latest(job: Job) { @latest_slot.set(job.code()) }

pub fn set_tab_yard(job: Job) { @tab_slot.set(job.code()) }
