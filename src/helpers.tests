import time { Date }
import ./clock { Minutes }

pub fn date(text: Str) -> Date { Date.parse(text) else panic("that's not a date") }

pub fn at(text: Str) -> Minutes { clock.parse(text) else panic("that's not a time") }
