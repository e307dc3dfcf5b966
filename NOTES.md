# Notes

## Rules that must always hold
1. Each frame comes out, byte for byte, as it would if I warped it whole and by itself, at any accepted delay and blanking. So pixels from one frame never show up in the next.
2. An identity grid gives me my frames back unchanged.
3. A grid that needs more rows than I allow is refused before any output. Any other is accepted, unless my delay is refused, and never holds more rows than I allow.
4. The peak that I'm told is the true one: that many rows are enough, and no fewer would do. A planned peak is for any number of frames, and `warp`'s is for those that it was given.
5. The percentage is always the exact one, rounded to the nearest hundredth, with a half going up.
6. Each row comes out when it's due, never early or late. Without `--delay`, that's as soon as it can, without waiting for the rest of the frame. With `--delay`, it's at its tick, and no delay below the least that I'm told would do.
7. A padded frame comes out exactly as if its added rows had been in the input, with the same peaks. `--pad` never changes or holds back a byte that I'd have got on standard output without it.
8. One Ctrl-C, while `warp --pad` is taking frames from a pipe, changes nothing in its output, its report or its exit code.

## Other rules that a user would notice

### Options and grids
- If an option is given twice, the last one counts, and the earlier one isn't checked.
- A grid file has no size limit and no mark at its end. It's read whole, and one that's cut off inside its last number is accepted.
- A grid has to be UTF-8, even in its comments. Lines end with LF or CR LF, and a byte-order mark is ignored.

### Frames
- Empty input succeeds, with 0 frames and peaks of 0.
- Frames that are added to a file after it's opened are left out, with exit code 0. A file that shrinks is an error ("it's busy"), and other changes aren't noticed.
- After a read that fails, the rows that weren't yet due stay unwritten, even those of a whole frame.

### The report and the schedule
- An output row waits for its slowest color, and the other two keep their rows meanwhile.
- A source row whose weight is zero isn't needed, so an identity grid takes one row of each color, and not two.
- A peak includes the row that has just arrived, but not the output row.
- The report's total adds up the three peaks, as separate buffers would need, even if they come at different times.
- The count of padded rows has no commas, like the report's other counts of rows.
- There's no report if the input ends inside a frame that isn't padded.
- A report that can't be written fails `warp` only after all of its frames are out. To do without the report, send standard error to /dev/null, and don't close it.
- The schedule counts rows from 0. A source row that's missing from a color's discards is never stored for that color.

### Signals
- A named pipe that has no writer yet counts as opened, so it takes two Ctrl-Cs to stop `warp --pad` there.
- A signal that was ignored when the program started, as Ctrl-C is after a script's `&`, stays ignored.
- SIGQUIT ends either command, but may first print where it was waiting.
- If a `warp` that would outlast Ctrl-C is computing or blocked in a write, SIGHUP and SIGQUIT take up to 100 ms to end it, and may print a line about a grace period. After a Ctrl-C, it may miss a SIGHUP while its final error message is blocked.
- If such a `warp` loses its reader while SIGPIPE is ignored, it exits with 141 and no message. Any other `warp` says that the output is incomplete.
- A TCP reader that resets its connection counts as one that went away, which gives 141.
