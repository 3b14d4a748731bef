// The page's state, and everything that changes it.
import ./rules/chalk { Line }
import ./rules/sculpture
import ./rules/works { Works }

pub var works = Works(Random.below(1_000_000_000))

pub live pieces = sculpture.pieces(@works.yard)
pub live bare_chalk = sculpture.bare_chalk(@works.yard)

task run_the_works {
  var last_frame = await Window.next_frame()
  loop {
    frame = await Window.next_frame()

    // A hidden tab gets no frames, so a long gap counts as a short one.
    @works.advance(min(frame - last_frame, 250.0) / 1000.0)
    last_frame = frame
  }
}

pub fn draw(line: Line) { @works.redraw(@works.yard.lines.values() + [line]) }

pub fn reject(id: Int) { @works.reject(id) }
