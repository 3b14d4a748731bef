// Why the last click did nothing. It's said for a few seconds, since a finger can't hover.
import ./rules/turning { Snag }

// The chosen object doesn't fit where it was offered, or Turn turned nothing.
pub type Notice = misfit | snag(Snag)

var showing: Notice? = none

pub live is_misfit = @showing == Notice.misfit
pub live snag: Snag? = if @showing is some(:snag(snag)) { snag } else { none }

pub action show(notice: Notice) {
  restart if running

  @showing = notice
  await sleep(3s)
  clear()
}

pub fn clear() { @showing = none }
