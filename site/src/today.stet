// The date on the player's own calendar.
import locale
import time { Date }

// Reads the clock. This is none if the browser doesn't know its time zone.
pub fn date() -> Date? { locale.local_date(Clock.now()) }
