// Draws the fan as it's worn, at the same positions that its load is worked out from.
import browser
import ../rules/design { Design }
import ../rules/layout { Socket }
import ../rules/load
import ../rules/review { hub_height }
import ../rules/silhouette
import ./camera { Camera, Point, Spot }
import ./feathers
import ./pen { Pen, dark_gold, dot, glint, gold, line, scatter }

// The dancer turns about her middle, and her back is this many centimeters behind that.
pub const back = 8.0

pub fn spot(design: Design, camera: Camera, ring: Int, radians: F64, radius: F64) -> Spot {
  position = load.position(design, ring, radians, radius)
  Spot(position.across, hub_height + position.up - camera.dip(), back + position.behind)
}

// Evenly spaced points on an arc from one end of the frame to the other.
pub fn arc(design: Design, camera: Camera, ring: Int, radius: F64, count: Int) -> List<Point> {
  sweep = F64(design.frame.degrees).to_radians()
  List.filled_by(count, at => {
    radians = sweep * (F64(at) / F64(count - 1) - 0.5)
    camera.project(spot(design, camera, ring, radians, radius))
  })
}

pub fn draw_frame(pen: Pen, design: Design, camera: Camera) {
  hub = camera.project(spot(design, camera, 0, 0.0, 0.0))
  for drop in [0.0, load.harness_height] {
    line(pen, [hub, camera.project(Spot(0.0, hub_height - drop, 0.0))], 1.6, dark_gold)
  }

  for ring in 0..design.rings.size {
    radius = F64(layout.wire_radius(design.frame, ring))
    line(pen, arc(design, camera, ring, radius, 30), 0.9, gold)
    if ring == design.rings.size - 1 {
      for end in arc(design, camera, ring, radius, 7) { line(pen, [hub, end], 0.7, dark_gold) }
    }
  }

  dot(pen, hub, 3.0, gold)
}

pub fn draw_plumes(pen: Pen, design: Design, sockets: [Socket], camera: Camera) {
  for socket in sockets.sorted_by(it => (-remoteness(it, camera)).ordered_bits()) {
    draw_plume(pen, design, socket, camera)
  }
}

// From the front or the back, plumes overlap by ring and then toward the center. Only when the fan
// is nearly edge on does its near side hide its far side.
fn remoteness(socket: Socket, camera: Camera) -> F64 {
  layer = F64(socket.ring) + F64(socket.place.abs()) / 100.0
  if camera.facing().abs() > 0.12 { return layer * camera.facing() }
  -socket.radians().sin() * camera.turn.sin() * F64(silhouette.tip_radius(socket))
}

// Twins share their quirk, so a symmetrical fan stays symmetrical as it flutters.
fn quirk(socket: Socket) -> F64 { scatter(socket.ring * 100 + socket.place.abs()) }

// Where a plume's root and its tip are in the picture.
pub fn quill(design: Design, socket: Socket, camera: Camera) -> (Point, Point) {
  flutter = camera.swing(F64(socket.ring) + 3.0 * quirk(socket))
  radians = socket.radians() * (1.0 + 0.007 * flutter)
  bend = F64(socket.plume.length) * (0.16 * (quirk(socket) - 0.5) + 0.025 * flutter)
  root = spot(design, camera, socket.ring, socket.radians(), F64(socket.radius))
  tip = spot(design, camera, socket.ring, radians, F64(silhouette.tip_radius(socket)))
  (camera.project(root), camera.project(tip.plus(0.0, 0.0, bend)))
}

fn draw_plume(pen: Pen, design: Design, socket: Socket, camera: Camera) {
  (root, tip) = quill(design, socket, camera)

  // A real plume is cupped, so it keeps some of its width when it's seen from the side.
  feathers.stamp(pen, socket.plume, root, tip, 0.55 + 0.45 * camera.facing().abs())
  match socket.plume.tip {
    :bare => {}
    :crystal => glint(pen, tip, 2.6 + 0.9 * camera.swing(6.0 * quirk(socket)))
    :mirror => {
      dot(pen, tip, 2.4, gold)
      dot(pen, tip, 1.8, "#e6f3ff")
    }
  }
}
