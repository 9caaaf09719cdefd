// Values that several modules' tests use.
import time { Date }
import ./pattern { Count, Numbering }

pub fn on(text: Str) -> Date { Date.parse(text) else panic("a test's dates are valid") }

pub fn no(number: Count, volume: Count = 12) -> Numbering { Numbering { volume, number } }
