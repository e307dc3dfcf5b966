# Reviews

## 2027-01-08, at 661748b

No bug was found.

### What was tried
- 4,000 random grids against a separate model, written from README.md in exact arithmetic: identities, flips, shifts, skipped rows, rounding ties and coordinates at the limits, with and without a pace, a limit and `--pad`, on input that ends anywhere. Pixels, reports, schedules and exit codes all agreed. 1,014 of the runs were padded.
- Odd options, file names and spellings of numbers, CR LF, and comments that look like headers.
- Links, named pipes, nonblocking pipes, a 12 s stall, a reset socket, half a row at a time, `warp` piped into itself, and output appended to its own input.
- Files that grow, shrink, or are replaced or rewritten while they're read. Closed or full output, and a lost report.
- Large input. A 32768x32768 flip, padded from one row, had the right checksum, in 41 s and 3 GiB. A 149 MB grid was planned in 1.6 s, and 3,000,000 frames of one pixel took 0.4 s.

### For the owner to decide
None of these breaks a rule, but each could hurt a user. They were all seen, with 640x480 frames unless it says otherwise.

1. **Ctrl-C on a pipeline stops `warp` before it can pad.** In `capture | prewarp warp examples/lens.grid --pad`, the terminal interrupts both programs. After 500,000 bytes of input, that left 493,440 bytes of output and no report, though `--pad` is meant for captures that are stopped by hand. It does pad if only the capture is stopped, or if it's run as `(trap '' INT; exec prewarp warp …)`. Should `--pad` outlast a Ctrl-C?
2. **`--pad` still fails if the input ends inside a later frame's first row.** One frame and one more byte gives the whole frame, no report and exit code 2. About one cut in 480 falls there. This is the open question in NOTES.md.
3. **With `--pad`, a capture that's unfinished or has crashed now succeeds.** A file had 1,000,000 bytes when it was opened, and grew to two whole frames during the run. 440 real rows were replaced by repeats, with exit code 0. A pipe whose writer is killed gives 0 too. Only the report's `padded` line shows it, where without `--pad` these exit with 2. Is that warning enough?
4. **`--pad` keeps one row that the peaks and `--max-rows` leave out.** It's a copy of the latest row, in all three colors, as NOTES.md says. With a 1x4 grid that samples only row 3, the input `abcdef` gives `defdefdefdef`, from a row that the schedule never stores. Hardware that's sized from the report, and pads in this way, may need room for that row. Should the report mention it?
5. **Running out of memory exits with 102, which README.md doesn't list.** Without `--max-rows`, a 32768x32768 flip is accepted. Held to 1.5 GB of address space, it stopped with "The program ran out of memory" and a trace. Is that enough?
6. **The report's percentage rounds ties either way.** An identity grid of 1x800 prints 0.125% as `0.13%`, but one of 1x4000 with `--delay 2` prints 0.075% as `0.07%`. No rule covers it, and the rows and bytes are exact. Should a half go up, as it does in the latency?

The owner has already accepted these three gaps, each of which gives no error:
- examples/lens.grid, with its last five bytes cut off, changes 557 bytes of a noise frame, and blue's peak from 29 to 37.
- A file that's rewritten in place while it's read gives a mixture of its old and new contents.
- `warp GRID a.rgb > a.rgb` reports 0 frames, since the shell has already emptied the file.

## 2027-01-08, a second review, at 5b41b0d

No bug was found. This review looked where the one above didn't, and that one's points still stand.

### What was tried
- 20,000 damaged grid files against a separate parser and model: stray signs, control characters, Unicode spaces and digits, exponents past 64 bits, and files that are cut or doubled. All agreed, on the pixels of the 2,603 that were accepted, and on the reason or the line for the rest.
- 400 runs fed one row at a time through a real pipe, up to 32768 pixels wide, with and without a pace and `--pad`. After each row, just the rows that were due had come out.
- 192 runs whose reader waited 70 s before taking the frames, the schedule or the report, on pipes, sockets and terminals. Nothing was lost.
- Standard input that's closed, a folder, a terminal that hangs up, a file that grows or shrinks, or a file that's already been read partway, up to an offset of 1 TiB. Devices, files in /proc, and a grid from a pipe.
- Errors injected into single reads and writes, a limit on file size, stopping and resuming the program, and a hangup under `nohup`.
- Long runs. 400 frames of 2160x2160, which is 5.6 GB, took 42 s and under 16 MB. The longest blanking didn't slow 1,000,000 small frames, which took 0.7 s. Refusing a 32768x32768 lens took 15 s.

### For the owner to decide
These were all seen, with examples/lens.grid unless it says otherwise.

7. **With `--pad`, input of the wrong size or format succeeds.** One 640x480 frame of four bytes a pixel gives two scrambled frames, `padded 320 rows` and exit code 0. Two 640x400 frames give `padded 160 rows` and 0, with the top of the second picture in the first. Without `--pad`, both exit with 2, which is the only sign of such a mistake. Should README.md warn of that?
8. **Bytes are lost if standard input is a socket of large packets.** One noise frame, sent over a `SOCK_SEQPACKET` socket in packets of 7,680 bytes, gave "the last frame has only 918016 of its 921600 bytes". With `--pad`, it gave `padded 2 rows` and exit code 0, and 720,929 bytes of the picture were wrong. Packets of 1,920 bytes aren't cut, and `cat | prewarp warp …` gives the right picture. It isn't counted as a bug, since the command is meant for files and pipes, from a terminal. Does any rig feed it packets?
9. **A ring buffer can need twice the rows that are reported.** NOTES.md names this gap, but README.md and the report don't. A 640x480 grid that samples (x, 2y), with `--delay least`, reports 120 rows of each color, but by its schedule the rows that are held at once span 239. For the example lens the two are equal, both without a delay and at the least. Should `plan` give the span too?
10. **`warp`'s report on one frame can be too low for a panel, and doesn't say so.** With `--delay 480`, one frame reports 480 rows of each color, and two report 515, 517 and 519. That's as the owner asked, and README.md says so, but one test image is a likely way to try a grid. Should the report say when the planned peak is higher?
