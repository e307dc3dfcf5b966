# prewarp

A headset's lens distorts the picture, and does so differently for each color. prewarp bends raw RGB frames the opposite way, so that they look right through the lens. It's a reference for display hardware that can't store a whole frame, so it works row by row, and reports how few source rows each color needs in memory.

## Warping frames

prewarp takes frames and a *grid*, which is a text file that says where in the source each output pixel gets its red, green and blue. These commands, run from the project's folder, build the program and warp one 640x480 frame of noise by the example grid:

    stet build -o tmp/prewarp
    head -c 921600 /dev/urandom > tmp/noise.rgb
    tmp/prewarp warp examples/lens.grid --max-rows 32 < tmp/noise.rgb > tmp/warped.rgb

The frames go to standard output, and the report to standard error:

    warped 1 frame
    color  peak rows       bytes
    red           29       18560
    green         27       17280
    blue          29       18560
    total         85       54400
    5.90% of a 640x480 frame

A color's *peak* is the most source rows of that color that are held at once. With `--max-rows 32`, a grid that had a peak above 32 would be refused before any output. The percentage is the total's exact share of a frame, rounded once to two decimals. A half goes up.

The output is proved to be exactly what warping each frame whole would give, and the peaks are proved to be the fewest rows that would do. Reading the options and most of the grid file, most of the report's wording and Ctrl-C are only tested. The details are under [What's proved](#whats-proved) and [What's only tested](#whats-only-tested).

## Frames and grids

A frame is rows from top to bottom, with three bytes for each pixel: red, green and blue (`rgb24`). Frames follow each other with no header or padding, and come out the same size.

**Frames must come from a file, a pipe or another stream of bytes.** Packet sockets, such as `SOCK_SEQPACKET`, aren't supported. Part of a packet can be lost, which with `--pad` gives a wrong picture and exit code 0.

A grid divides the frame into *cells*. At each corner of a cell is a *node*, which gives a source point for each color, and the pixels between nodes are interpolated. This grid leaves red alone, moves green up half a row, and moves blue up two:

    frame 2 4    # width and height in pixels, from 1 to 32768
    cell 2 4     # pixels between nodes, across and down, from 1 to 32768

    # red   green   blue
    0 0     0 0.5   0 2    # where output pixel (0, 0) samples the source, as x y
    2 0     2 0.5   2 2    # (2, 0)
    0 4     0 4.5   0 6    # (0, 4)
    2 4     2 4.5   2 6    # (2, 4)

Nodes go left to right and then top to bottom, one to a line. There are ceil(frame / cell) + 1 along each side, so the last lie past the frame's edge. Coordinates are in pixels, from -1,000,000 to 1,000,000, and (0, 0) is the center of the top left pixel. A coordinate may have any number of digits and an exponent, as in `-1.25e2`, and has to be in range before it's rounded. These ranges keep the arithmetic within 64 bits.

## Commands and options

`warp` warps frames, and `plan` works out the peaks without any. Both can assume a *delay*, which is how far a steadily scanning panel runs behind the source. It's counted in *line periods*, each of which is the time that one row takes.

| Command or option | What it does |
|-|-|
| `warp GRID [FRAMES]` | Warps a file, or standard input. Without `--delay`, each row is written as soon as its source rows have arrived. |
| `warp GRID [FRAMES] --pad` | Completes a last frame that's cut short, by repeating its last whole row. It can [hide a wrong or unfinished capture](#a-capture-that-stops-in-mid-frame). |
| `plan GRID` | Prints the peaks from the grid alone. |
| `plan GRID --schedule` | Prints CSV instead: the source row that each output row waits for, or with `--delay` its tick in frame 0, and the rows that each color discards after it. |
| `--max-rows N`, `--max-rows R,G,B` | Refuses a grid if any color needs more rows than that. |
| `--delay D`, `--delay least` | Writes rows at a steady pace, D line periods behind the source. D is from 0 to the frame's height, and `least` takes the shortest that the grid allows. |
| `--blanking B` | With `--delay`, the idle line periods between frames, from 0 (the default) to 32768. |
| `--refresh HZ` | With `--delay`, reports the latency at that many frames a second, from 1 to 1000. |

| Exit code | What it means |
|-|-|
| 0 | The command succeeded. |
| 1 | The grid needs too many rows or a longer delay. |
| 2 | The command line, the grid or a frame is bad, or couldn't be read. |
| 101 | The output or the report couldn't be written. |
| 102 | The program ran out of memory. |
| 141 | Standard output's reader went away. |

## A steady pace

Without `--delay`, the peaks assume that output may stall and then burst. A real panel takes one row in each line period, so it needs more:

    tmp/prewarp plan examples/lens.grid --delay least --blanking 45 --refresh 90

    color  peak rows       bytes
    red           73       46720
    green         75       48000
    blue          77       49280
    total        225      144000
    15.63% of a 640x480 frame
    delay 38 (least 38), blanking 45
    latency 804 us at 90 Hz

A tick is one line period, and nothing really sleeps. If frames are H rows high, source row r of frame f arrives at tick f(H+B)+r, and output row y is due at tick f(H+B)+y+D. Within a tick, the source row arrives, the held rows are counted, the due row is written, and rows that have had their last use are discarded.

- The least delay is the smallest at which no row is due before a source row that it samples. A smaller one is refused, before `--max-rows` is checked.
- One frame's last rows may be written while the next arrives, and the rows of both count, so a peak may exceed a frame. `plan` and `--max-rows` go by an endless run. `warp` reports what it held, which may be less after just one frame.
- When the input ends, the rest of the last whole frame is written. A short frame that isn't padded gives only the rows that were already due.
- The latency is D × 1,000,000 / (HZ × (H+B)) microseconds, rounded to a whole number. A half goes up.

## Sizing buffers from the peaks

**A ring buffer may need more rows than are reported.** The peaks assume that any row's place can be reused once it's discarded, and that rows that aren't sampled are never stored. A 640x480 grid that samples (x, 2y), with `--delay least`, reports 120 rows of each color, but the rows that are held at once span 239.

The peaks and `--max-rows` count only the source rows that are held for sampling. They leave out the grid, the plan, the buffers for input and output, and the copy of the latest row that `--pad` keeps.

## A capture that stops in mid-frame

Input that ends inside a frame is an error, unless `warp` has `--pad`. It then ignores any row that arrived only in part, and repeats the last whole row once for each that's missing. The added rows are warped, held and counted like any others, at their usual ticks. The frame counts in the report, which ends with a line such as `padded 3 rows`.

The row has to be the short frame's own, since one frame's pixels never show up in the next. So input that ends inside any frame's first row still fails, just as it does without `--pad`. Nothing is padded after a read that fails.

**`--pad` can't tell a stopped capture from one that has crashed, is still being written, or has the wrong size or format.** It pads them all and exits with 0, and the report's `padded` line is the only sign. One 640x480 frame of four bytes a pixel comes out as two scrambled frames. A file that's still growing is read as far as it went when it was opened, so repeats take the place of real rows.

### Ctrl-C

In `capture | tmp/prewarp warp GRID --pad`, the first Ctrl-C stops only the capture. `warp` reads on to the end of its input, and its output, report and exit code are those of a run with no Ctrl-C. A second Ctrl-C stops it at once, even if its input is still open or its output is blocked. Two within 200 ms count as one.

That holds once `warp --pad` has planned its grid and opened its frames, if they're anything but a regular file, named or redirected. Otherwise one Ctrl-C stops either command.

## The arithmetic

1. A node's coordinates are rounded once, from their exact decimal values, to the nearest 1/256 pixel. A half goes away from zero.
2. A pixel's source point is interpolated bilinearly from its cell's four nodes, and rounded once, to the nearest 1/256. A half goes up.
3. Its value is interpolated bilinearly from the four source pixels around that point, and rounded once, to a byte. A half goes up. Pixels outside the frame are black, and there's no gamma correction.

src/whole_frame.stet defines steps 2 and 3 for a frame that's all in memory. src/filter.stet has the loop that `warp` runs, and `stet doc src/filter.stet --code` prints it without its proofs.

## Speed and memory

On one core, a 2160x2160 frame takes about 0.1 s. A 32768x32768 frame of 3 GiB takes about 40 s through a lens like the example's, in 161 MB. At the longest delay, it holds a whole frame, and so takes a little over 3 GiB.

## What's proved

These hold for every grid, pace and input, within the limits under "Where the proofs stop".

### The picture

- If `warp` succeeds without adding rows, its input was a whole number of frames, and its output is exactly what whole-frame processing gives: every row of every frame, once and in order, and nothing else.
- So an identity grid returns the input, and each frame comes out just as it would alone, whatever the delay and blanking.

### Padding, in a run that succeeds

- `--pad` completes a short last frame that has at least one whole row. Rows are never added otherwise, so whole frames get none.
- The output and the peaks are exactly what they would be had the added rows been in the input.
- The output begins with every byte that the same input gives without `--pad`.
- The added rows take nothing from an earlier frame.

### Timing

- Before `warp` waits for a source row, it has written and flushed all the rows that are due, and no others. It never waits for more than that one row.
- Without `--delay`, a row is due as soon as the rows above it are out, and both its frame's first source row and those that it samples have arrived. With `--delay`, it's due at its tick.
- At the least delay or any longer one, no row is due before a source row that it samples has arrived. At any shorter one, some row is. `--delay least` takes the least.
- The latency's formula is worked out exactly, and rounded to the nearest, with a half going up.

### The rows that are held

- Each color holds just the source rows that it's still going to sample, so without `--delay`, none between frames. The planned peak is the most that this comes to, over any number of frames.
- `plan` reports the planned peaks, and `warp` reports those that it measured. The measured ones are never higher. They're equal after one frame or more, or with `--delay` after two.
- In both reports, the printed percentage is the three peaks' exact share of a frame, rounded to the nearest hundredth, with a half going up.
- `plan` prints its report or its schedule, once, and nothing else.

### Refusals and failures

- Once a grid has been read, a delay is refused if it's above the frame's height or below the least. Only the second exits with 1.
- Next, the grid is refused, with exit code 1, if a color's planned peak is above `--max-rows`. Otherwise it's accepted. Neither refusal writes anything to standard output.
- Given a grid that's accepted, `warp` fails only if the input can't be opened or read, output or the report is lost, or the input ends inside a frame that isn't padded. In that last case, it has written the frames before, and just the rows of the short one that were due.
- `warp` never succeeds after a write of its frames or its report has failed.
- No command line, grid or frame can make either command overflow, read a row that isn't held, or panic in any other way.

### The grid file

- A coordinate is accepted just when it's a number whose exact value is in range, and is rounded as step 1 says, however many digits it has.
- A line's words make a node just when they're six such coordinates, which are x and y for red, green and blue.
- Parsing finishes.

### Where the proofs stop

- They go from the bytes that the standard library's reader gives to those that are handed to standard output, and assume that the input doesn't change while it's read.
- They cover inputs of up to 256 TiB, counting any added rows.
- They count only the source rows that are held for sampling, and [no other memory](#sizing-buffers-from-the-peaks).
- They don't say how much has been written when a read or a write fails, or when a signal ends `warp`.
- They don't say that a whole command finishes, since its input may never end, or that it has enough memory.

## What's only tested

These jobs have tests, but no proofs.

- The options are read from the command line, and their ranges and their need for `--delay` are checked.
- The grid file is split into lines and words, its header is read and its nodes are gathered in order. The standard library splits each number into its sign, digits and exponent.
- The peaks are turned into the report's table, with its bytes and total, and the lines on delay and latency are worded.
- The counts of frames and padded rows, the schedule's CSV, the help and the error messages are printed.
- Just the rows that were due are written when a read fails, a file that grows or shrinks is read no further than it first went, and lost output stops the padding.
- Ctrl-C is outlasted as described above, and other signals still end the program.
- Failures get their exit codes of 2, 101 and 141. Stet's runtime gives 102, which isn't tested here.

The tests compare pixels, timing, peaks, schedules, limits and padding with a slow model, on generated grids and paces. Those in src/end_to_end/ run the whole command on a simulated machine, and the scripts in test/ run the built program. test/signals.py sends it real signals, and needs Python 3.

`stet prove --thorough` checks the proofs, and `stet test --thorough --scripts` runs the tests. `PROGRAM=$PWD/tmp/prewarp sh slow/largest.sh` runs the largest frames, which takes several minutes.
