// The clock of a panel that takes one row in each line period, which is called a tick.
import ./picture { Length, max_length }

pub type Ticks = Int where 0 <= it <= max_length
pub type Hertz = Int where 1 <= it <= 1000

// A pace that's settled: its delay is a number, and its defaults are filled in.
pub data Pace {
  delay: Ticks,         // from a frame's first source row to its first output row
  blanking: Ticks = 0,  // between frames
  refresh: Hertz? = none,
}

// Returns the delay in microseconds.
pub fn Pace.latency(self, height: Length, refresh: Hertz) -> Int {
  // It's the nearest whole number, and a half goes up.
  spec rate = refresh * (height + @blanking)
  claim (2 * result - 1) * rate <= 2 * @delay * 1_000_000 < (2 * result + 1) * rate

  ticks_per_second = refresh * (height + @blanking)
  (@delay * 1_000_000 + ticks_per_second / 2) / ticks_per_second
}

expect Pace { delay: 40, blanking: 45 }.latency(480, 90) == 847
expect Pace { delay: 1 }.latency(16, 1000) == 63  // 62.5
expect Pace { delay: 0 }.latency(1, 1) == 0
expect Pace { delay: 32_768 }.latency(32_768, 1) == 1_000_000
