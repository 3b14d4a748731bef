// The page's state, and everything that changes it.
import ./rules/works { Works }

pub var works = Works(Random.below(1_000_000_000))

task run_the_works {
  var last_frame = await Window.next_frame()
  loop {
    frame = await Window.next_frame()

    // A hidden tab gets no frames, so a long gap counts as a short one.
    @works.advance(min(frame - last_frame, 250.0) / 1000.0)
    last_frame = frame
  }
}
