// A slow, plain model of a fan's shape and load, to compare the real code with. It takes each
// plume's angle and length from the layout, and nothing else from the code that it checks. So it
// has its own copy of every measurement, and one that's corrected has to be corrected here too.
import ./catalog { Feather, Frame, Tip, Trimming }
import ./design { Design }
import ./layout { Socket }
import ./weights { Material, Weights }

data FrameFacts { degrees: F64, first_wire: F64, spacing: F64, standoff: F64, grams: F64 }

fn frame_facts(frame: Frame) -> FrameFacts {
  (degrees, first_wire, spacing, standoff, grams) = match frame {
    :crest => (120.0, 22.0, 13.0, 8.0, 1000.0)
    :half_moon => (180.0, 20.0, 10.0, 10.0, 1200.0)
    :shell => (220.0, 18.0, 11.0, 12.0, 1400.0)
    :sunburst => (280.0, 18.0, 9.0, 15.0, 1700.0)
  }

  FrameFacts { degrees, first_wire, spacing, standoff, grams }
}

data FeatherFacts { grams_per_cm: F64, longest: F64, width: F64, root_power: F64, tip_power: F64 }

fn feather_facts(feather: Feather) -> FeatherFacts {
  (grams_per_cm, longest, width, root_power, tip_power) = match feather {
    :goose => (0.09, 35.0, 7.0, 0.45, 0.4)
    :rooster => (0.07, 50.0, 7.0, 0.55, 0.6)
    :ostrich => (0.19, 80.0, 20.0, 0.8, 0.45)
    :peacock => (0.08, 110.0, 12.0, 1.5, 0.35)
    :pheasant => (0.12, 130.0, 6.0, 0.25, 0.6)
  }

  FeatherFacts { grams_per_cm, longest, width, root_power, tip_power }
}

table tip_grams(tip: Tip) -> F64 {
  :bare    => 0.0
  :crystal => 3.0
  :mirror  => 7.0
}

// Something that hangs `behind` centimeters behind the wearer's back.
data Mass { grams: F64, behind: F64 }

table trimming_mass(trimming: Trimming) -> Mass {
  :medallion => Mass { grams: 320.0, behind: 18.0 }
  :fringe    => Mass { grams: 450.0, behind: 14.0 }
  :lights    => Mass { grams: 380.0, behind: 16.0 }
  :collar    => Mass { grams: 600.0, behind: -22.0 }
}

fn turn(socket: Socket) -> F64 { (F64(socket.angle) / 10.0).to_radians() }

// How far a ring is behind the wearer's back, level with the hub.
fn ring_plane(frame: Frame, ring: Int) -> F64 { frame_facts(frame).standoff + F64(ring) * 2.0 }

// The grams that the workshop gave, or else the guess.
fn given(weights: Weights, material: Material, guess: F64) -> F64 {
  if weights.get(material) is some(hundredths) { F64(hundredths) / 100.0 } else { guess }
}

// A wire is guessed at 60 g a meter. This cuts it into pieces of a tenth of a degree.
fn wire_pieces(design: Design, ring: Int, weights: Weights) -> List<Mass> {
  frame = frame_facts(design.frame)
  radius = frame.first_wire + F64(ring) * frame.spacing
  grams_per_cm = given(weights, :wire, 60.0) / 100.0
  List.filled_by((frame.degrees * 10.0).to_int_clamped(), piece => {
    degrees = (F64(piece) + 0.5) / 10.0 - frame.degrees / 2.0
    slope = degrees.to_radians().cos() * F64(design.lean).to_radians().sin()
    Mass {
      grams: grams_per_cm * radius * 0.1.to_radians(),
      behind: ring_plane(design.frame, ring) + slope * radius,
    }
  })
}

fn masses(design: Design, weights: Weights) -> List<Mass> {
  frame = frame_facts(design.frame)
  var all: List<Mass> = [
    Mass { grams: given(weights, :frame(design.frame), frame.grams), behind: frame.standoff },
  ]
  for trimming in Set.of(design.trimmings) {
    guess = trimming_mass(trimming)
    all.push(Mass { ..guess, grams: given(weights, :trimming(trimming), guess.grams) })
  }

  for ring in 0..design.rings.size { all.append(wire_pieces(design, ring, weights)) }
  for socket in layout.sockets(design) {
    (ring, length) = (F64(socket.ring), F64(socket.plume.length))
    root = frame.first_wire + ring * frame.spacing
    plane = ring_plane(design.frame, socket.ring)
    slope = turn(socket).cos() * F64(design.lean).to_radians().sin()

    // A plume weighs its share of the longest, and a socket is guessed at 5 g.
    (feather, tip) = (socket.plume.feather, socket.plume.tip)
    facts = feather_facts(feather)
    vane =
      given(weights, :feather(feather), facts.longest * facts.grams_per_cm) * length / facts.longest
    glued = if tip == :bare { 0.0 } else { given(weights, :tip(tip), tip_grams(tip)) }
    all.push(Mass { grams: given(weights, :socket, 5.0), behind: plane + slope * root })
    all.push(Mass { grams: vane, behind: plane + slope * (root + length / 2.0) })
    all.push(Mass { grams: glued, behind: plane + slope * (root + length) })
  }

  all
}

pub fn weight(design: Design, weights: Weights) -> F64 {
  masses(design, weights).sum(mass => mass.grams)
}

pub fn still_air_pull(design: Design, weights: Weights) -> F64 {
  masses(design, weights).sum(mass => mass.grams * mass.behind) / 35.0
}

// How far a vane reaches to each side of its quill, at this distance from the hub.
fn half_width(socket: Socket, distance: F64) -> F64 {
  facts = feather_facts(socket.plume.feather)
  (length, a, b) = (F64(socket.plume.length), facts.root_power, facts.tip_power)
  along = (distance - F64(socket.radius)) / length
  if along <= 0.0 or along >= 1.0 { return 0.0 }
  peak = a.pow(a) * b.pow(b) / (a + b).pow(a + b)
  facts.width / 2.0 * (length / facts.longest).sqrt() * along.pow(a) * (1.0 - along).pow(b) / peak
}

// How far the fan reaches in a direction, which is in degrees clockwise from straight up. This
// follows both edges of every vane, half a millimeter at a time.
pub fn reach(sockets: [Socket], degrees: F64) -> F64 {
  var furthest = 0.0
  for socket in sockets {
    between = turn(socket) - degrees.to_radians()
    for step in 0..=socket.plume.length * 20 {
      distance = F64(socket.radius) + F64(step) / 20.0
      edge = distance * between.cos() + half_width(socket, distance) * between.sin().abs()
      furthest = max(furthest, edge)
    }
  }

  furthest
}

table solid_percent(feather: Feather) -> Int {
  :goose               => 65
  :rooster or :peacock => 55
  :ostrich             => 75
  :pheasant            => 40
}

// Whether this point is between two neighbors in a ring, and below the shoulders of both.
fn should_be_solid(sockets: [Socket], distance: F64, radians: F64) -> Bool {
  // The wearer's back is in front of all that's inside the first wire.
  if distance < F64(sockets[0].radius) { return false }
  for at in 1..sockets.size {
    pair = sockets[at - 1..=at]
    if pair[0].ring != pair[1].ring or radians < turn(pair[0]) or radians > turn(pair[1]) {
      continue
    }

    is_below = pair.all(socket => {
      solid = F64(socket.plume.length * solid_percent(socket.plume.feather))
      (distance - F64(socket.radius)) * 100.0 <= solid
    })

    if is_below { return true }
  }

  false
}

// The width of each bald stretch of a circle round the hub, from left to right. It looks from one
// end of the frame to the other, whether or not there are vanes there.
pub fn bald_widths(sockets: [Socket], distance: F64, allowed: Int) -> List<F64> {
  end = turn(sockets[sockets.size - 1])
  var vanes: List<(F64, F64)> = [(-end, -end), (end, end)]
  for socket in sockets {
    half = half_width(socket, distance) / distance
    if half > 0.0 { vanes.push((turn(socket) - half, turn(socket) + half)) }
  }

  // A stretch is bare if every vane that began before it has also ended.
  (starts, stops) =
    (vanes.map(it => it.0).sorted_by(it => it), vanes.map(it => it.1).sorted_by(it => it))
  var widths = List<F64>()
  for at in 1..vanes.size {
    (from, to) = (stops[at - 1], starts[at])
    width = (to - from) * distance
    if width > F64(allowed) and should_be_solid(sockets, distance, (from + to) / 2.0) {
      widths.push(width)
    }
  }

  widths
}

// The squares are this many centimeters across, and the paper has this many on each side of the
// hub.
const square = 0.5
const paper = 460

// A square's height above the hub, and the ring that's in front there.
data Patch { height: F64, ring: Int }

// Lays the fan on squared paper, from its front ring back, and gives each square that it covers.
fn covered_patches(sockets: [Socket]) -> List<Patch> {
  var is_covered = List.filled(4 * paper * paper, false), patches = List<Patch>()
  for socket in sockets {
    (sine, cosine) = (turn(socket).sin(), turn(socket).cos())
    (left, right) = squares_beside(socket, sine)
    (bottom, top) = squares_beside(socket, cosine)
    for row in bottom..top {
      for column in left..right {
        (x, y) = ((F64(column) + 0.5) * square, (F64(row) + 0.5) * square)
        aside = (x * cosine - y * sine).abs()
        at = (row + paper) * 2 * paper + column + paper
        if aside < 10.0
            and not is_covered[at]
            and aside < half_width(socket, x * sine + y * cosine) {
          is_covered[at] = true
          patches.push(Patch { height: y, ring: socket.ring })
        }
      }
    }
  }

  patches
}

// The rows or columns within 10 cm of a quill, which is as far as any vane reaches.
fn squares_beside(socket: Socket, slope: F64) -> (Int, Int) {
  (root, tip) = (slope * F64(socket.radius), slope * F64(socket.radius + socket.plume.length))
  (from, to) = ((min(root, tip) - 10.0) / square, (max(root, tip) + 10.0) / square)
  (from.floor().to_int_clamped(), to.ceil().to_int_clamped())
}

// The pull that the wind makes at the straps, and how far off that may be, both in grams.
pub data Wind { pull: F64, margin: F64 }

pub fn wind(design: Design, kilometers_an_hour: Int) -> Wind {
  speed = F64(kilometers_an_hour) * 1000.0 / 3600.0
  pascals = 0.8 * 1.2 * speed * speed / 2.0
  grams_a_square = pascals * (square / 100.0).powi(2) / 0.00981
  lean = F64(design.lean).to_radians()
  patches = covered_patches(layout.sockets(design))

  // The wind pushes each square backward and downward, and both turn the harness about its belt.
  moment = patches.sum(patch => {
    above_belt = 35.0 + patch.height * lean.cos()
    behind = ring_plane(design.frame, patch.ring) + patch.height * lean.sin()
    grams_a_square * (lean.cos() * above_belt + lean.sin() * behind)
  })

  // Squares are counted whole, and the real code bends each vane round the hub. So the two can
  // differ by 1.5% and a hundred squares.
  (pull, force) = (max(0.0, moment / 35.0), grams_a_square * F64(patches.size))
  Wind { pull, margin: 0.015 * max(pull, force) + 100.0 * grams_a_square }
}
