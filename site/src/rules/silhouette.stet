// The fan's shape when it's laid flat, in centimeters from the hub. The pictures draw the same
// vanes that are measured here.
import ./catalog { Feather }
import ./layout { Plume, Socket }

// A vane's outline is along^root * (1 - along)^tip, so a smaller power gives a blunter end.
table powers(feather: Feather) -> (F64, F64) {
  :goose    => (0.45, 0.4)
  :rooster  => (0.55, 0.6)
  :ostrich  => (0.8, 0.45)
  :peacock  => (1.5, 0.35)
  :pheasant => (0.25, 0.6)
}

// The share of its full width that a vane has, where `along` is 0 at the socket and 1 at the tip.
pub fn fullness(feather: Feather, along: F64) -> F64 {
  if not (0.0 < along < 1.0) { return 0.0 }
  (root, tip) = powers(feather)
  widest_at = root / (root + tip)
  (along / widest_at).pow(root) * ((1.0 - along) / (1.0 - widest_at)).pow(tip)
}

pub fn vane_width(plume: Plume) -> F64 {
  F64(plume.feather.width) * (F64(plume.length) / F64(plume.feather.longest)).sqrt()
}

pub fn tip_radius(socket: Socket) -> Int { socket.radius + socket.plume.length }

pub fn outer_radius(sockets: [Socket]) -> Int { sockets.map(tip_radius).max() else 0 }

// A stretch of a circle round the hub that has feathers all along it. `from` and `to` are in
// radians, and `first` and `last` are the indexes of the sockets whose plumes make its two ends.
pub data Cover { from: F64, to: F64, first: Int, last: Int }

// What's covered at this distance from the hub, from left to right.
pub fn covers_at(sockets: [Socket], radius: F64) -> List<Cover> {
  var vanes = List<Cover>()
  for index, socket in sockets {
    along = (radius - F64(socket.radius)) / F64(socket.plume.length)
    if not (0.0 < along < 1.0) { continue }
    half = vane_width(socket.plume) * fullness(socket.plume.feather, along) / 2.0 / radius
    middle = socket.radians()
    vanes.push(Cover { from: middle - half, to: middle + half, first: index, last: index })
  }

  joined(vanes.sorted_by(vane => vane.from))
}

fn joined(sorted: [Cover]) -> List<Cover> {
  var covers = List<Cover>()
  for vane in sorted {
    if edit covers.last() is some(cover) and vane.from <= cover.to {
      if vane.to > cover.to { (cover.to, cover.last) = (vane.to, vane.last) }
    } else {
      covers.push(vane)
    }
  }

  covers
}

// What the wind meets: the area of feather, and how far its middle is above the hub.
pub data Sail { area: F64, height: F64 }

// Adds up bands a centimeter deep, so that plumes which overlap only count once.
pub fn sail(sockets: [Socket]) -> Sail {
  var area = 0.0, moment = 0.0
  for band in 0..outer_radius(sockets) {
    radius = F64(band) + 0.5
    for cover in covers_at(sockets, radius) {
      area += radius * (cover.to - cover.from)
      moment += radius * radius * (cover.to.sin() - cover.from.sin())
    }
  }

  Sail { area, height: if area > 0.0 { moment / area } else { 0.0 } }
}

// How far the feathers reach each way from the hub.
pub data Extent { left: F64 = 0.0, right: F64 = 0.0, up: F64 = 0.0, down: F64 = 0.0 }

pub fn Extent.width(self) -> Int { whole_centimeters(@left + @right) }

pub fn Extent.height(self) -> Int { whole_centimeters(@up + @down) }

// Rounds up, apart from the slight error that a sine can have.
fn whole_centimeters(length: F64) -> Int {
  claim if 0.0 <= length <= 2000.0 { length - 0.000001 <= F64(result) < length + 1.0 }

  millionths = (length * 1e6).round().to_int_clamped()
  millionths.ceil_div(1_000_000)
}

const outline_steps = 20

// A vane's side can stick out further than any tip, so this follows each one's whole outline.
pub fn extent(sockets: [Socket]) -> Extent {
  var reach = Extent {}
  for socket in sockets {
    (sine, cosine) = (socket.radians().sin(), socket.radians().cos())
    for step in 0..=outline_steps {
      // The steps are closest together at the tip, where the outline turns most sharply.
      along = 1.0 - (F64(step) / F64(outline_steps)).powi(2)
      radius = F64(socket.radius) + F64(socket.plume.length) * along
      half = vane_width(socket.plume) * fullness(socket.plume.feather, along) / 2.0
      reach.left = max(reach.left, half * cosine.abs() - radius * sine)
      reach.right = max(reach.right, half * cosine.abs() + radius * sine)
      reach.up = max(reach.up, half * sine.abs() + radius * cosine)
      reach.down = max(reach.down, half * sine.abs() - radius * cosine)
    }
  }

  reach
}
