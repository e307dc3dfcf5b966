# Notes

## Open questions about the spec
- **What are "raw pixel rows"?** Taken to be 8-bit red, green and blue, interleaved, in and out. So an output row waits for its slowest color, and the other two keep their rows meanwhile. A panel that's fed one color at a time could need fewer rows than are reported.
- **Must rows be discarded oldest first?** Taken as no, since the spec asks how *few* rows are needed: a row goes right after its last use, and one that's never sampled is never stored. A ring buffer could need more rows than are reported, if the grid skips rows or reverses their order.
- **What lies outside the source frame?** Taken to be black, as is usual around a lens's image, and not a repeat of the edge.
- **Does the hardware round as this does?** The spec gives no precision. README.md gives the arithmetic that was chosen.
- **What if a file of frames changes while it's read?** It's read as far as it went when it was opened. So frames that a capture adds later are left out, with exit code 0, and only the count of frames shows it; pipe a live capture in instead. The alternative is to fail if the file has grown. One that shrinks is an error ("it's busy"), and other changes aren't noticed.
- **Should `warp` refuse empty input?** Taken as no: it succeeds with 0 frames and peaks of 0, which is what it really held. But that's also what happens if the program that feeds it dies at once, or after `warp GRID a.rgb > a.rgb`, where the shell has already emptied the file.
- **Should a grid file have a size limit, or a mark at its end?** It has neither. It's read whole, so a video that's given as GRID by mistake is loaded before it's refused, and can use up the memory. And one that's cut off inside its very last number is accepted, with that number wrong. A limit or a required last line break would catch those, but refuse some grids that work today.

## Rules that must always hold
1. The streamed picture is, byte for byte, the one that I'd get by warping the whole frame at once.
2. An identity grid gives me my frames back unchanged.
3. A grid that needs more rows than I allow is refused before any output. Any other is accepted, and never holds more rows than I allow.
4. Pixels from one frame never show up in the next.
5. The peak that I'm told is the true one: that many rows are enough, and no fewer would do.
6. Each row comes out as soon as it can, without waiting for the rest of the frame.

## Other rules that a user would notice
- Without `--max-rows`, any grid is accepted, even one that needs the whole frame.
- If `--max-rows` is given twice, the last one counts.
- A grid has to be UTF-8, even in its comments. Lines end with LF or CR LF, and a byte-order mark is ignored.
- A peak includes the row that has just arrived. It counts only source rows, and not the grid, the plan, the output row or the buffers for input and output.
- The report's total adds up the three peaks, as separate buffers would need, even if they come at different times.
- A source row whose weight is zero isn't needed, so an identity grid takes one row of each color, and not two.
- Input that ends inside a frame is an error, with no report. The rows that were ready have already been written.
- A report that can't be written fails `warp`, though all of its frames are out by then. To do without the report, send standard error to /dev/null, and don't close it.
- The schedule counts rows from 0. A source row that's missing from a color's discards is never stored for that color.
