# Notes

## Open questions about the spec
- Has `warp --pad` "opened its frames" if they're a named pipe that has no writer yet? Opening one doesn't wait for the writer, so for now it has, and it takes two Ctrl-Cs to stop.

## Rules that must always hold
1. The streamed picture is, byte for byte, the one that I'd get by warping the whole frame at once.
2. An identity grid gives me my frames back unchanged.
3. A grid that needs more rows than I allow is refused before any output. Any other is accepted, unless my delay is refused, and never holds more rows than I allow.
4. Pixels from one frame never show up in the next.
5. The peak that I'm told is the true one: that many rows are enough, and no fewer would do. A planned peak is for any number of frames, and `warp`'s is for those that it was given.
6. Without `--delay`, each row comes out as soon as it can, without waiting for the rest of the frame.
7. With `--delay`, every row comes out at its tick, never early or late, and no delay below the least that I'm told would do.
8. At any accepted delay and blanking, each frame comes out exactly as it would alone, without these options.
9. A padded frame comes out exactly as if its added rows had been in the input, with the same peaks.
10. `--pad` never changes or holds back a byte that I'd have got on standard output without it.
11. One Ctrl-C, while `warp --pad` is taking frames from a pipe, changes nothing in its output, its report or its exit code.
12. The percentage is always the exact one, rounded to the nearest hundredth, with a half going up.

## Other rules that a user would notice
- Color is interleaved, 8 bits each, so an output row waits for its slowest color, and the other two keep their rows meanwhile.
- A row is discarded right after its last use, even if older ones are still held.
- Everything outside the source frame is black, and the arithmetic is just as README.md gives it.
- A file of frames is read as far as it went when it was opened. Frames that are added later are left out, with exit code 0. A file that shrinks is an error ("it's busy"), and other changes aren't noticed.
- Empty input succeeds, with 0 frames and peaks of 0.
- A grid file has no size limit and no mark at its end. It's read whole, and one that's cut off inside its last number is accepted.
- Without `--max-rows`, any grid is accepted, even one that needs the whole frame.
- If an option is given twice, the last one counts, and the earlier one isn't checked.
- A delay is compared with the frame's height once the grid has been read, so a bad grid is reported first.
- A grid has to be UTF-8, even in its comments. Lines end with LF or CR LF, and a byte-order mark is ignored.
- A peak includes the row that has just arrived. It counts only source rows, and not the grid, the plan, the output row or the buffers for input and output.
- With `--pad`, the input's buffers include a copy of the latest whole row, even one that's never sampled. It isn't counted in the peaks or against `--max-rows`.
- The report's total adds up the three peaks, as separate buffers would need, even if they come at different times.
- A source row whose weight is zero isn't needed, so an identity grid takes one row of each color, and not two.
- Input that ends inside a frame is an error, with no report, unless `--pad` is given and a whole row of that same frame has arrived. The rows that were ready, or with `--delay` were due, have already been written.
- The count of padded rows has no commas, like the report's other counts of rows.
- A read that fails isn't the end of the input, so nothing is padded, and the rows that weren't yet due stay unwritten, even those of a whole frame.
- A report that can't be written fails `warp`, though all of its frames are out by then. To do without the report, send standard error to /dev/null, and don't close it.
- A signal that was ignored when the program started, as Ctrl-C is after a script's `&`, stays ignored.
- SIGQUIT ends either command, but may first print where it was waiting.
- If a `warp` that would outlast Ctrl-C is computing or blocked in a write, SIGHUP and SIGQUIT take up to 100 ms to end it, and may print a line about a grace period.
- The schedule counts rows from 0. A source row that's missing from a color's discards is never stored for that color.
