// A sculpture as it's kept between visits.
import json { Json }
import ./chalk { Line, Stretch }
import ./fit { Fit, Tolerance, best_fit }
import ./geometry { Point }
import ./river { Drift }
import ./scrap { Scrap }
import ./sculpture
import ./yard { Yard }

// A piece keeps the setting that it was welded at, since that decides whether it can be turned.
pub data KeptPiece { seed: Int, from: Int, tolerance: Tolerance = :loose, is_turned: Bool = false }
pub data KeptLine { points: List<(F64, F64)>, pieces: List<KeptPiece> }

// `used` has the seed of every object that has been lifted, even if it has since floated away.
pub data Keepsake { lines: List<KeptLine> = [], title: Text = "", used: List<Int> = [] }
pub Keepsake is Json

pub fn Keepsake.new(yard: Yard, title: Str = "") -> Keepsake {
  welded = sculpture.pieces(yard)
  var lines = List<KeptLine>()
  for id, line in yard.lines {
    on_line = welded.filter(piece => piece.fit.stretch.line == id)
    lines.push(KeptLine {
      points: line.points.map(point => (point.x, point.y)),
      pieces: on_line.map(piece => KeptPiece {
        seed: piece.scrap.seed,
        from: piece.fit.stretch.from,
        tolerance: piece.fit.tolerance,
        is_turned: piece.fit.is_turned,
      }),
    })
  }

  // They're sorted so that tabs which agree on the sculpture write the same save.
  Keepsake { lines, title, used: yard.used.keys().sorted() }
}

// Whether more has been welded since the earlier one, and nothing has been drawn, rejected, turned
// or named. A pick may have been welded in place of the pieces that it overlaps.
pub fn Keepsake.only_welds_more_than(self, earlier: Keepsake) -> Bool {
  if @title != earlier.title or @lines.size != earlier.lines.size { return false }
  for i, was in earlier.lines {
    now = @lines[i]
    is_covered = was.pieces.all(
      piece => now.pieces.has(piece) or now.pieces.any(other => other.displaces(piece))
    )
    if now.points != was.points or not is_covered { return false }
  }

  @lines != earlier.lines
}

fn KeptPiece.displaces(self, other: KeptPiece) -> Bool {
  if @seed == other.seed { return false }

  // A damaged save can have any number here.
  ahead = @from.checked_sub(other.from) else return false
  -Scrap(@seed).steps() < ahead < Scrap(other.seed).steps()
}

// Each piece is fitted and welded afresh, so a damaged save can't break the yard's rules. Whatever
// doesn't fit, or names an object that's welded already, goes back to being chalk.
pub fn Keepsake.rebuild(self) -> Yard {
  claim is_all_welded(result)
  claim every seed in @used { result.used.has(seed) }

  var yard = Yard()
  for kept in @lines {
    points = kept.points.map(((x, y)) => Point(x, y))
    if points.size < 2 { continue }
    line = Line { points }
    line_id = yard.draw(line)
    for piece in kept.pieces { weld_again(edit yard, line_id, line, piece) }
  }

  yard.mark_used(@used)
  yard
}

// The yard never lifts what it has marked as used, so this carries that rule across a reload.
pub proof fn stays_used(yard: Yard, title: Str) {
  claim every seed in yard.used {
    if Keepsake.new(yard, title: title) returns saved and saved.rebuild() returns loaded {
      loaded.used.has(seed)
    }
  }
}

spec fn is_all_welded(yard: Yard) -> Bool {
  every _, object in yard.objects { object.place is :sculpture(_) }
}

fn weld_again(edit yard: Yard, line_id: Int, line: Line, piece: KeptPiece) {
  claim if is_all_welded(old yard) { is_all_welded(yard) }

  scrap = Scrap(piece.seed)
  if not (0 <= piece.from <= line.steps() - scrap.steps()) { return }
  stretch = Stretch { line: line_id, from: piece.from, to: piece.from + scrap.steps() }
  fit = piece.as_saved(best_fit(scrap, line, stretch, :loose) else return, scrap, line)
  id = yard.launch(scrap, Drift { lane: river.lanes[0], x: 0.0, since: 0.0 }) else return
  if yard.lift(id, fit) { yard.weld(id, 0.0) } else { yard.wash_away(id) }
}

// If a damaged save asks for what isn't close enough, the piece stays as it was found at Loose.
fn KeptPiece.as_saved(self, found: Fit, scrap: Scrap, line: Line) -> Fit {
  welded = Fit { ..found, tolerance: @tolerance }
  faced = if @is_turned { welded.turned() } else { welded }
  if welded.is_close(scrap, line) and faced.is_close(scrap, line) { faced } else { found }
}
