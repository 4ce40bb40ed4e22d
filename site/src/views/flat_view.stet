// The fan laid flat, where its gaps are shown and single plumes can be painted.
import icons { Icon }
import extra/zoomable { Zoomable }
import widgets/toasts
import ../rules/catalog { Dye }
import ../rules/gaps { Gap }
import ../rules/layout { Socket }
import ../state/facts
import ../state/studio
import ./dyes { Palette }
import ./plan { Plan }

pub view FlatView() {
  var brush: Dye? = none

  fn paint(socket: Socket) {
    dye = @brush else return
    studio.change(it => it.paint(socket.ring, socket.place, dye))
  }

  <div class="table-top">
    <Zoomable label="Silhouette of the fan" fills>
      <Plan review={studio.review} can_pick={@brush is not none} on.pick={paint(value)}/>
    </Zoomable>
  </div>
  if studio.review.gaps.first() is some(widest) { <GapNotice gap={widest}/> }
  <footer class="stage-bar">
    <Palette
      label="Paint with"
      chosen={@brush}
      on.pick={@brush = if @brush == value { none } else { value }}
    />
    <p class="hint">
      if @brush is some(dye) {
        twin = if studio.design.is_symmetrical { " and its twin" } else { "" }
        "Click a plume to make it{twin} {dye.label.lower_ascii()}. "
      } else {
        "Pick a color to paint single plumes by hand. "
      }
      if studio.design.rings.any(ring => not ring.painted.is_empty()) {
        <button class="link" on.click={studio.change(it => it.clear_paint())}>
          "Clear the painting"
        </button>
      }
    </p>
  </footer>
}

view GapNotice(gap: Gap) {
  widest = gap.widest()

  // This rounds up, so that a gap never reads as if it were within the limit.
  width = (widest.width() * 10.0).ceil() / 10.0

  <div class="gap-notice">
    <p>
      "Bald gaps are hatched. The widest gap is {width.to_fixed(1)} cm across, between {widest.left.full_name()} and {widest.right.full_name()}."
    </p>
    <button class="small" on.click={fill_gaps()}>
      <Icon name={icons.wand_sparkles}/>"Fill the gaps"
    </button>
  </div>
}

fn fill_gaps() {
  before = studio.review.sockets.size
  allowed = facts.workshop.widest_gap
  studio.change(it => it = gaps.filled(it, allowed))
  added = studio.review.sockets.size - before
  if added > 0 { toasts.show("Added {added} plumes.") }
  if not studio.review.gaps.is_empty() {
    toasts.show(
      "The wires beside the remaining gaps are full. Try a wider feather or another ring.",
      kind: :warning,
    )
  }
}
