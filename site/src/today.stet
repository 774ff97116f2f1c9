// The date on the player's own calendar.
import locale
import time { Date }
import ./calendar { run_for }
import ./puzzle { RunNumber }
import ./runs

// Reads the clock. This is none if the browser doesn't know its time zone.
pub fn date() -> Date? { locale.local_date(Clock.now()) }

// This is only for naming the run that's shown, since it may be half a minute behind.
pub var number: RunNumber? = date().map(run_for)

// One sleep until midnight would be late if the device slept too, or changed its clock or its zone.
task watch_date {
  run while runs.shown is not none
  restart on runs.shown?.ledger.number

  loop {
    @number = date().map(run_for)
    await sleep(30s)
  }
}
