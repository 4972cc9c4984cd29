// The date where the player is.
import time { Date }

pub fn today() -> Date { time.date(Clock.now() + 1m * Window.utc_offset_minutes()) }
