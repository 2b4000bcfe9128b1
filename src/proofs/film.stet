// Lemmas for the proofs in film.stet.
part of film

// Whether a list is some frames of one width, and the frame at a position is this one.
spec fn has_frame(frames: [Mass], at: Int, frame: [Mass], width: Int) -> Bool {
  frame.size == width
    and 0 <= at * width
    and (at + 1) * width <= frames.size
    and frames[at * width..(at + 1) * width] == frame
}

proof fn frames_stay(frames: [Mass], more: [Mass], at: Int, frame: [Mass], width: Int) {
  about has_frame(frames + more, at, frame, width)
  claim if has_frame(frames, at, frame, width) { has_frame(frames + more, at, frame, width) }
}

spec fn has_frames(carried: [Mass], drawn: [Mass], past: Past, from: Int, until: Int) -> Bool {
  every at in from..until {
    has_frame(carried, at - from, past.state(at + 1).carried, past.plan.links.size)
      and has_frame(drawn, at - from, past.state(at + 1).drawn, past.plan.units.size)
  }
}

spec fn has_corrections(corrections: [List<Int>], past: Past, from: Int, until: Int) -> Bool {
  every at in from..until { corrections.get(at - from) == past.state(at + 1).corrections }
}

proof fn tips_of_one_second(actions: [TimedAction], at: Int) {
  claim logged_at(tips_in(actions), at) == tips_in(logged_at(actions, at))
}
