// A samba dancer, 1.7 m tall in her boots. `side` is -1 for the limbs on the left and 1 for those
// on the right, and `cloth` is the color that she's dressed in.
import math { tau }
import ./camera { Camera, Spot }
import ./pen { Pen, dark_gold, dot, glint, gold, line, pale_gold, scatter }
import ./solids { Girth, Joint, limb, trunk }

const skin = "#a5633a"
const hair = "#2a1614"
const lips = "#c4173d"

pub fn draw(pen: Pen, camera: Camera, cloth: Str) {
  near = if camera.turn.sin() > 0.0 { 1.0 } else { -1.0 }
  girths = body(camera)
  draw_arm(pen, camera, -near)
  draw_leg(pen, camera, -near)
  draw_leg(pen, camera, near)

  // From the front or the back, both shoulders go under the body.
  is_side_on = camera.facing().abs() < 0.8
  if not is_side_on { draw_arm(pen, camera, near) }
  trunk(pen, camera, girths[..=neckline + 1], skin)
  trunk(pen, camera, girths[neckline..], cloth)
  draw_sequins(pen, camera, girths[neckline..=belt])
  draw_skirt(pen, camera, girths[belt])
  draw_head(pen, camera, cloth)
  if is_side_on { draw_arm(pen, camera, near) }
}

// These are positions among the body's girths.
const neckline = 4
const belt = 8

fn body(camera: Camera) -> List<Girth> {
  // Each has a height, a half width, a half depth, an offset backward and a sway from side to side.
  shape = [
    (152.0, 4.0, 4.0, 0.0, 0.0),
    (144.0, 4.2, 4.4, 0.5, 0.0),
    (140.5, 16.5, 6.5, 0.5, 0.0),
    (134.0, 15.5, 8.5, -0.5, 0.0),
    (130.0, 14.5, 10.0, -1.8, 0.0),
    (124.0, 14.5, 11.8, -3.2, 0.3),
    (117.0, 12.0, 8.5, -1.5, 1.0),
    (110.0, 10.2, 7.4, -1.5, 2.0),
    (101.0, 14.8, 9.8, 0.5, 3.5),
    (92.0, 18.0, 12.5, 2.0, 4.0),
    (84.0, 15.0, 9.0, 1.5, 4.0),
  ]

  shape.map(((up, half_width, half_depth, behind, sway)) => {
    Girth { center: Spot(sway * camera.step(), up - camera.dip(), behind), half_width, half_depth }
  })
}

fn draw_leg(pen: Pen, camera: Camera, side: F64) {
  sway = 4.0 * camera.step()

  // The leg that her weight is off bends at the knee, and lifts its heel.
  bend = max(0.0, -side * camera.step())
  hip = Joint(side * 8.4 + sway, 88.0, 1.0, 8.6)
  thigh = Joint(side * 8.2 + sway * 0.7, 72.0, -1.0 - 4.0 * bend, 7.4)
  knee = Joint(side * (7.0 - bend) + sway * 0.4, 52.0, -1.0 - 11.0 * bend, 4.7)
  calf = Joint(side * 7.8 + sway * 0.3, 39.0 + bend, 1.5 - 7.0 * bend, 5.3)
  ankle = Joint(side * 7.5, 13.0 + 3.0 * bend, 2.0, 2.8)
  toe = Joint(side * 10.0, 2.6, -7.0, 3.0)
  limb(pen, camera, [hip, thigh, knee, calf], skin)
  limb(pen, camera, [ankle, Joint(side * 7.2, 1.0 + 3.0 * bend, 4.0, 0.9)], dark_gold)
  limb(pen, camera, [calf, ankle, toe], gold)
}

fn draw_arm(pen: Pen, camera: Camera, side: F64) {
  (wave, dip) = (side * camera.step(), camera.dip())
  shoulder = Joint(side * 15.5, 136.0 - dip, 0.5, 4.7)
  elbow = Joint(side * 38.0, 122.0 + 2.0 * wave - dip, -5.0, 3.2)
  cuff = Joint(side * 48.5, 126.0 + 5.0 * wave - dip, -12.0, 3.0)
  wrist = Joint(side * 56.0, 129.0 + 7.0 * wave - dip, -17.0, 2.2)
  palm = Joint(side * 61.5, 131.0 + 8.5 * wave - dip, -20.0, 2.6)
  fingers = Joint(side * 69.0, 130.0 + 11.0 * wave - dip, -23.0, 0.9)
  thumb = Joint(side * 63.0, 136.0 + 8.5 * wave - dip, -22.0, 0.8)
  limb(
    pen,
    camera,
    [shoulder, elbow, cuff, wrist, palm, fingers, Joint { ..palm, radius: 1.3 }, thumb],
    skin,
  )
  limb(pen, camera, [cuff, wrist], gold)
}

// Whether a spot this many radians round from the front of the body can be seen.
pub fn is_in_view(camera: Camera, angle: F64) -> Bool { (angle - camera.turn).cos() > 0.1 }

fn draw_sequins(pen: Pen, camera: Camera, girths: [Girth]) {
  for row, girth in girths {
    is_hem = row == 0 or row == girths.size - 1
    count = if is_hem { 40 } else { 18 }
    for at in 0..count {
      angle = tau * (F64(at) + F64(row) / 2.0) / F64(count)
      if not is_in_view(camera, angle) { continue }
      point = camera.project(girth.edge(angle))
      dot(pen, point, if is_hem { 1.2 } else { 0.6 }, if is_hem { gold } else { pale_gold })
      shine = (camera.seconds * 3.0 + tau * scatter(row * 50 + at)).sin()
      if shine > 0.97 { glint(pen, point, 2.4) }
    }
  }
}

fn draw_skirt(pen: Pen, camera: Camera, waistband: Girth) {
  hem = Girth {
    center: waistband.center.plus(3.0 * camera.step(), -24.0, 1.0),
    half_width: 21.5,
    half_depth: 15.5,
  }

  strands = 90
  for at in 0..strands {
    angle = tau * F64(at) / F64(strands)
    if not is_in_view(camera, angle) { continue }
    end = hem.edge(angle).plus(0.0, -4.0 * (2.0 * angle).cos(), 0.0)
    color = [gold, pale_gold, dark_gold][at % 3]
    line(pen, [camera.project(waistband.edge(angle)), camera.project(end)], 1.0, color)
  }
}

fn draw_head(pen: Pen, camera: Camera, cloth: Str) {
  up = 160.0 - camera.dip()
  face = [Joint(0.0, up, -1.5, 7.2), Joint(0.0, up - 6.5, -3.8, 4.2)]
  hairdo = [Joint(0.0, up + 1.5, 1.0, 8.4), Joint(0.0, up + 9.0, 4.0, 4.6)]
  if camera.facing() > -0.3 {
    limb(pen, camera, hairdo, hair)
    limb(pen, camera, face, skin)
  } else {
    limb(pen, camera, face, skin)
    limb(pen, camera, hairdo, hair)
  }

  draw_face(pen, camera, Girth { center: Spot(0.0, up, -1.5), half_width: 7.0, half_depth: 7.0 })
  draw_crown(
    pen,
    camera,
    Girth { center: Spot(0.0, up + 6.0, 0.0), half_width: 7.4, half_depth: 7.8 },
    cloth,
  )
}

fn draw_face(pen: Pen, camera: Camera, head: Girth) {
  // Her eyes are closed and she's smiling, so each is a curve that dips in its middle.
  for (angle, drop, width, color) in [
    (-0.48, 0.0, 0.65, hair),
    (0.48, 0.0, 0.65, hair),
    (0.0, 5.4, 1.3, lips),
  ] {
    if not is_in_view(camera, angle) { continue }
    curve = [-1.0, -0.5, 0.0, 0.5, 1.0].map(along => {
      camera.project(
        head.edge(angle + 0.27 * along).plus(0.0, 0.8 * along * along - 0.8 - drop, 0.0)
      )
    })

    line(pen, curve, width, color)
  }
}

fn draw_crown(pen: Pen, camera: Camera, band: Girth, cloth: Str) {
  rays = 20
  for at in 0..rays {
    angle = tau * F64(at) / F64(rays)
    root = band.edge(angle)
    if angle.cos() > 0.0 {
      tip = camera.project(root.plus(6.0 * angle.sin(), 4.0 + 9.0 * angle.cos().powi(2), -2.0))
      line(pen, [camera.project(root), tip], 1.1, gold)
      dot(pen, tip, 1.2, cloth)
    }

    if is_in_view(camera, angle) { dot(pen, camera.project(root), 1.4, gold) }
  }
}
