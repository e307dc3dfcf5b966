// Why a stream that's waiting for a source row is just where the plan's clock says.
part of stream

proof fn waits_on_time(stream: Stream) {
  require stream.is_waiting()

  spec plan = stream.plan
  spec tick = stream.current.rows_read
  claim stream.current.rows_written == plan.rows_due(tick)
  claim stream.previous.rows_written
    == if stream.frames_read == 0 or stream.is_closed {
      plan.grid.frame.height
    } else {
      plan.rows_due(plan.period() + tick)
    }

  due_rows_come_first(plan, tick)
  due_rows_come_first(plan, plan.period() + tick)
  frames_go_out_in_turn(plan, tick)  // So the previous frame never holds up a row that's due.
}

pub proof fn due_rows_are_out(stream: Stream) {
  require stream.is_waiting()
  claim stream.rows_out()
    == if stream.is_closed {
      stream.frames_read * stream.frame().height + stream.plan.rows_due(stream.current.rows_read)
    } else {
      stream.plan.rows_due_in_run(stream.rows_in())
    }

  waits_on_time(stream)
}

proof fn held_rows_are_planned(before: Stream, current: FrameWarp, color: Color) {
  spec plan = before.plan
  spec tick = before.current.rows_read

  require before.is_waiting(), not before.is_closed, current.follows(plan)
  require current.rows_read == tick + 1, current.rows_written == before.current.rows_written

  spec held = before.previous.held(color) + current.held(color)
  claim 0 <= held <= plan.peak_rows(color)
  claim if before.frames_read == 0 { held == rows_in_frame(plan.last_ticks(color), tick) }
  claim if before.frames_read + 1 >= plan.frames_to_peak() {
    held == rows_in_run(plan.last_ticks(color), plan.period(), tick)
  }

  waits_on_time(before)
  frame_warp.held_rows_are_counted(current, plan, color, tick)
  if before.frames_read > 0 {
    frame_warp.held_rows_are_counted(before.previous, plan, color, plan.period() + tick)
  } else {
    frame_warp.nothing_is_left(before.previous, plan, color)
    prove if plan.pace is none {
      rows_in_frame(plan.last_ticks(color), plan.period() + tick) == 0
    }
  }

  prove rows_in_run(plan.last_ticks(color), plan.period(), tick) <= plan.peak_rows(color)
}

pub proof fn peaks_go_by_the_frames(stream: Stream) {
  claim every color: Color {
    if stream.current.rows_read == 0 {
      stream.peaks[Int(color)] == stream.plan.peak_after(color, stream.frames_read)
    }
  }
}
