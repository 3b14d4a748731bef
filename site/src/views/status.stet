// Says what the crane is doing, and how far it has got.
import ../choice
import ../notice
import ../picking
import ../rules/sculpture
import ../rules/turning { Snag }
import ../studio
import ../tools
import ../windows

fn noun(id: Int) -> Text {
  studio.works.yard.objects.get(id)?.scrap.kind.noun else "piece"
}

fn activity() -> Text {
  if not windows.has_crane { return "The crane is working in another window." }
  if choice.chosen is some(id) { return choosing(noun(id)) }
  if picking.aimed_object is some(id) {
    if studio.works.yard.is_moored(id) { return "Click to let this {noun(id)} drift on." }
    return "Drag this {noun(id)} to a line, or click it."
  }

  if tools.in_hand == :sponge { return "Click a line to rub it out, metal and all." }
  if tools.in_hand == :turn { return with_turn() }
  if tools.piece_to_reject is some(id) { return "Click to send this {noun(id)} back." }
  if studio.is_paused { return "The river and the crane are paused." }
  match studio.works.crane.duty {
    :fetching(job) => "Fishing out a {noun(job.id)}…"
    :carrying(job, _) | :welding(job) => "Welding on a {noun(job.id)}…"
    :waiting => standing()
  }
}

fn choosing(name: Str) -> Text {
  if picking.ghost is not none { return "This {name} would go here." }
  if picking.is_misfit { "This {name} doesn't fit here." } else { "Choose a line for this {name}." }
}

fn with_turn() -> Text {
  match (tools.aimed_turn, notice.snag) {
    (some(:turns(id)), _) => "Click to turn this {noun(id)} end for end."
    (some(:snag(:lopsided(kind))), _) => excuse(:lopsided(kind))
    (_, some(snag)) => excuse(snag)
    else => "Click a piece to turn it end for end."
  }
}

fn excuse(snag: Snag) -> Text {
  match snag {
    :no_piece => "There's no welded piece here to turn."
    :load => "The crane's load can't be turned."
    :lopsided(kind) => "This {kind.noun} won't fit the other way round."
  }
}

fn standing() -> Text {
  if studio.works.yard.lines.is_empty() { return "The wall is bare. Draw an animal on it." }
  if studio.bare_chalk.is_empty() { return "All welded. Click any piece that looks wrong." }
  if not studio.works.holdouts.is_empty() { return "Holding out for a better piece…" }
  stretches = studio.bare_chalk.size.with_noun("stretch", "stretches")
  "No match yet for {stretches}. Watching the river…"
}

pub view Status() {
  live percent = sculpture.percent_welded(studio.works.yard)
  live doing = activity()

  <p class="tally">
    <progress max="100" value={@percent} aria-label="Welded"></progress>
    "{studio.pieces.size.with_noun("piece", "pieces")} · {@percent}%"
  </p>
  <p class="activity">{@doing}</p>

  // The crane's every move would be too much to hear, so a screen reader is only told of the end,
  // and of why nothing was turned.
  <p class="sr-only" role="status">
    if @percent == 100 { "The sculpture is finished." }
  </p>
  <p class="sr-only snag" aria-live="polite">
    if notice.snag is some(snag) { "{excuse(snag)}" }
  </p>
}
