// The fan laid flat and seen from the front. One unit of the drawing is a centimeter.
import ../rules/design { Design }
import ../rules/gaps { Gap }
import ../rules/layout { Plume, Socket }
import ../rules/review { Review }
import ../rules/silhouette { Extent }
import ../units

const margin = 26.0
const vane_steps = 24

pub view Plan(review: Review, can_pick: Bool = false, on.pick: Socket) {
  // The ring and the place of the plume that has the focus.
  var focused: (Int, Int)? = none

  reach = review.extent
  (width, height) = (reach.left + reach.right + 2.0 * margin, reach.up + reach.down + 1.5 * margin)

  <svg
    class="plan"
    viewBox="{-reach.left - margin} {-reach.up - margin / 2.0} {width} {height}"
    role={if can_pick { "group" } else { "img" }}
    aria-label="The fan laid flat, with {review.gaps.size.with_noun("bald gap", "bald gaps")}"
  >
    <Wires review={review}/>
    for socket in back_to_front(review.sockets) key (socket.ring, socket.place) {
      if can_pick {
        <Vane
          socket={socket}
          role="button"
          tabindex="0"
          aria-label="Paint {socket.full_name()}"
          on.focus={@focused = (socket.ring, socket.place)}
          on.blur={@focused = none}
          on.click={on.pick(socket)}
          on.keydown.enter={on.pick(socket)}
          on.keydown.space.prevent={on.pick(socket)}
        />
      } else {
        <Vane socket={socket}/>
      }
    }
    for index, gap in review.gaps key index { <path class="gap" d={gap_path(gap)}/> }
    <Dimensions reach={reach}/>
    if can_pick
        and review.sockets.first_where(it => @focused == (it.ring, it.place)) is some(socket) {
      <FocusOutline socket={socket}/>
    }
  </svg>
}

pub view Thumbnail(design: Design) {
  <svg class="thumbnail" viewBox="-155 -155 310 255" aria-hidden="true">
    for index, socket in back_to_front(layout.sockets(design)) key index {
      <Vane socket={socket}/>
    }
  </svg>
}

// Plumes overlap from each end toward the center, so that the overlaps are symmetrical too.
fn back_to_front(sockets: [Socket]) -> List<Socket> {
  sockets.sorted_by(socket => (-socket.ring, -socket.place.abs()))
}

view Wires(review: Review) {
  frame = review.design.frame
  half = F64(frame.degrees).to_radians() / 2.0
  outermost = F64(layout.wire_radius(frame, review.design.rings.size - 1))

  <g class="wires">
    for ring in 0..review.design.rings.size {
      <path d={arc(F64(layout.wire_radius(frame, ring)), -half, half)}/>
    }
    for spoke in -2..=2 {
      <path d="M0 0 L{point(outermost, half * F64(spoke) / 2.0)}"/>
    }
    <circle r="3"/>
  </g>
}

view Vane(socket: Socket, ...g) {
  plume = socket.plume
  length = F64(plume.length)

  <g
    class="plume"
    fill={plume.dye.color}
    transform="rotate({F64(socket.angle) / 10.0}) translate(0 {-socket.radius})"
    data-ring={socket.ring + 1}
    data-place={socket.place}
    ...
  >
    <path d={vane_path(plume)}/>
    <line y2={-0.85 * length}/>
    if plume.feather == :peacock {
      <ellipse class="eye" cy={-0.87 * length} rx="2.6" ry="3.4"/>
    }
    if plume.tip != :bare { <circle class="tip" cy={1.5 - length} r="1.3"/> }
  </g>
}

// A light line on a dark one shows against any dye.
view FocusOutline(socket: Socket) {
  <g class="focus" transform="rotate({F64(socket.angle) / 10.0}) translate(0 {-socket.radius})">
    <path class="halo" d={vane_path(socket.plume)}/>
    <path d={vane_path(socket.plume)}/>
  </g>
}

view Dimensions(reach: Extent) {
  (below, beside) = (reach.down + 10.0, reach.right + 10.0)

  <g class="dimensions">
    <path d="M{-reach.left} {below - 3.0} v6 m0 -3 H{reach.right} m0 -3 v6"/>
    <text x={(reach.right - reach.left) / 2.0} y={below + 10.0}>
      "{units.meters(reach.width())} wide"
    </text>
    <path d="M{beside - 3.0} {-reach.up} h6 m-3 0 V{reach.down} m-3 0 h6"/>
    <text transform="translate({beside + 4.0} {(reach.down - reach.up) / 2.0}) rotate(90)">
      "{units.meters(reach.height())} tall"
    </text>
  </g>
}

fn vane_path(plume: Plume) -> Text {
  half_width = silhouette.vane_width(plume) / 2.0
  var path = "M0 0"
  for step in -vane_steps..=vane_steps {
    // The steps are closest together at the tip, where the outline turns most sharply.
    along = 1.0 - (F64(step) / F64(vane_steps)).powi(2)
    x = (half_width * silhouette.fullness(plume.feather, along)).copysign(F64(step))
    path.add("L{x.to_fixed(2)} {(-along * F64(plume.length)).to_fixed(2)}")
  }

  path
}

// Each opening is an arc, so a gap looks hatched.
fn gap_path(gap: Gap) -> Text {
  gap.openings.map(opening => arc(opening.radius(), opening.from, opening.to)).join("")
}

pub fn arc(radius: F64, from: F64, to: F64) -> Text {
  is_large = if (to - from).to_degrees() > 180.0 { 1 } else { 0 }
  "M{point(radius, from)}A{radius} {radius} 0 {is_large} 1 {point(radius, to)}"
}

fn point(radius: F64, radians: F64) -> Text {
  "{(radius * radians.sin()).to_fixed(2)} {(-radius * radians.cos()).to_fixed(2)}"
}
