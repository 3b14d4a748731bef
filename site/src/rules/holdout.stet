// A stretch whose piece was rejected waits a while for one better piece.
import ./chalk { Spot, Stretch }
import ./scrap { Kind }

const seconds_to_wait = 15.0
const longest_object = Kind.all.map(kind => kind.steps.1).max() else panic("there are no kinds")

// It lasts until this time on the river's clock.
pub data Holdout { stretch: Stretch, refused: List<Kind>, until: F64 }

// Whether an object of this kind may be lifted for a stretch, which could be anywhere on the wall.
pub fn Holdout.allows(self, kind: Kind, stretch: Stretch) -> Bool {
  not stretch.overlaps(@stretch) or (stretch == @stretch and not @refused.has(kind))
}

// What holds out once a piece of this kind has been rejected from a stretch, with the newest first.
pub fn after_rejection(
  holdouts: [Holdout],
  stretch: Stretch,
  kind: Kind,
  now: F64,
) -> List<Holdout> {
  // Those that aren't its neighbors carry on, and the only new one is the joined stretch.
  claim every other in holdouts {
    if not other.stretch.adjoins(stretch) {
      any it in result { identical(it, other) }
    }
  }

  claim every it in result {
    (is_joined(it, holdouts, stretch, kind, now) and it.stretch.steps() <= 20)
      or (not it.stretch.adjoins(stretch) and any other in holdouts { identical(it, other) })
  }

  // So nothing holds out but the rejected stretch, and what did before. That follows from the claim
  // above, but the proof of `Works.reject` needs it said.
  claim every it in result {
    every other: Stretch {
      if other.overlaps(it.stretch) {
        other.overlaps(stretch) or any before in holdouts { other.overlaps(before.stretch) }
      }
    }
  }

  // The joined stretch is left out only if it's longer than any object.
  claim if joined(holdouts, stretch, kind, now) returns whole and whole.stretch.steps() <= 20 {
    any it in result { identical(it, whole) }
  }

  newest = joined(holdouts, stretch, kind, now)
  others = holdouts.filter(other => not other.stretch.adjoins(stretch))
  if newest.stretch.steps() > longest_object { others } else { [newest] + others }
}

// It has just the chalk and the kinds of the rejected piece and its neighbors, and 15 seconds to
// go.
spec fn is_joined(
  it: Holdout,
  holdouts: [Holdout],
  stretch: Stretch,
  kind: Kind,
  now: F64,
) -> Bool {
  identical(it.until, now + 15.0)
    and (every spot: Spot {
      it.stretch.has(spot)
        == (stretch.has(spot)
          or any other in holdouts { other.stretch.adjoins(stretch) and other.stretch.has(spot) })
    })
    and every asked: Kind {
      it.refused.has(asked)
        == (asked == kind
          or any other in holdouts { other.stretch.adjoins(stretch) and other.refused.has(asked) })
    }
}

fn joined(holdouts: [Holdout], stretch: Stretch, kind: Kind, now: F64) -> Holdout {
  claim is_joined(result, holdouts, stretch, kind, now)

  var (from, to) = (stretch.from, stretch.to)
  var refused: List<Kind> = [kind]
  for other in holdouts {
    invariant from <= stretch.from and stretch.to <= to

    if not other.stretch.adjoins(stretch) { continue }
    (from, to) = (min(from, other.stretch.from), max(to, other.stretch.to))
    refused.extend(other.refused)
  }

  Holdout {
    stretch: Stretch { line: stretch.line, from, to },
    refused,
    until: now + seconds_to_wait,
  }
}
