// A stretch whose piece was rejected waits a while for one better piece.
import ./chalk { Stretch }
import ./scrap { Kind }

const seconds_to_wait = 15.0
const longest_object = Kind.all.map(kind => kind.steps.1).max() else panic("there are no kinds")

// It lasts until this time on the river's clock.
pub data Holdout { stretch: Stretch, refused: List<Kind>, until: F64 }

// Whether an object of this kind may be lifted for a stretch, which could be anywhere on the wall.
pub fn Holdout.allows(self, kind: Kind, stretch: Stretch) -> Bool {
  not stretch.overlaps(@stretch) or (stretch == @stretch and not @refused.has(kind))
}

// What holds out once a piece of this kind has been rejected from a stretch, with the newest first.
pub fn after_rejection(
  holdouts: [Holdout],
  stretch: Stretch,
  kind: Kind,
  now: F64,
) -> List<Holdout> {
  newest = joined(holdouts, stretch, kind, now)
  others = holdouts.filter(other => not other.stretch.adjoins(stretch))
  if newest.stretch.steps() > longest_object { others } else { [newest] + others }
}

fn joined(holdouts: [Holdout], stretch: Stretch, kind: Kind, now: F64) -> Holdout {
  var (from, to) = (stretch.from, stretch.to)
  var refused: List<Kind> = [kind]
  for other in holdouts {
    if not other.stretch.adjoins(stretch) { continue }
    (from, to) = (min(from, other.stretch.from), max(to, other.stretch.to))
    refused.extend(other.refused)
  }

  Holdout {
    stretch: Stretch { line: stretch.line, from, to },
    refused,
    until: now + seconds_to_wait,
  }
}
