// How times and odds are written.

// The time of day, such as "09:05". The day starts at 08:00.
pub fn clock(second: Int) -> Text {
  minutes = 8 * 60 + second / 60
  "{(minutes / 60).zero_pad(2)}:{(minutes % 60).zero_pad(2)}"
}

// A stretch of darkness, such as "7m 04s".
pub fn length(seconds: Int) -> Text { "{seconds / 60}m {(seconds % 60).zero_pad(2)}s" }

// A forecast never promises anything, so this runs from 1 to 99.
pub fn percent(chance: F64) -> Int { (chance * 100.0).round().to_int_clamped(1, 99) }

expect [0, 59, 3900, 16_800].map(clock) == ["08:00", "08:00", "09:05", "12:40"]
expect [0, 64, 444].map(length) == ["0m 00s", "1m 04s", "7m 24s"]
expect [0.0, 0.456, 1.0].map(percent) == [1, 46, 99]
