// The clock of a panel that takes one row in each line period, which is called a tick.
import ./picture { max_length }

pub type Ticks = Int where 0 <= it <= max_length

pub data Pace {
  delay: Ticks,         // from a frame's first source row to its first output row
  blanking: Ticks = 0,  // between frames
}
