// How times and odds are written.

// The time of day, such as "09:05". The day starts at 08:00.
pub fn clock(second: Int) -> Text {
  minutes = 8 * 60 + second / 60
  "{(minutes / 60).zero_pad(2)}:{(minutes % 60).zero_pad(2)}"
}

// A stretch of darkness, such as "7m 04s".
pub fn length(seconds: Int) -> Text { "{seconds / 60}m {(seconds % 60).zero_pad(2)}s" }

// A wait, rounded down, such as "1 h 05 min".
pub fn wait(seconds: Int) -> Text {
  if seconds < 60 { return "{seconds} s" }
  if seconds < 3600 {
    "{seconds / 60} min"
  } else {
    "{seconds / 3600} h {(seconds / 60 % 60).zero_pad(2)} min"
  }
}

// A forecast never promises anything, so this runs from 1 to 99.
pub fn percent(chance: F64) -> Int { (chance * 100.0).round().to_int_clamped(1, 99) }

expect [0, 59, 3900, 16_800].map(clock) == ["08:00", "08:00", "09:05", "12:40"]
expect [0, 64, 444].map(length) == ["0m 00s", "1m 04s", "7m 24s"]
expect [59, 119, 3900].map(wait) == ["59 s", "1 min", "1 h 05 min"]
expect [0.0, 0.456, 1.0].map(percent) == [1, 46, 99]
