// What the workshop keeps in stock. Lengths are in centimeters. The weights are guesses, so ask
// weights.milligrams, which knows the workshop's own.
import json { Json }

// A frame's wires are arcs round a hub between the shoulder blades. The first is `hub_radius` from
// the hub, and each of the others is `ring_spacing` further out. The hub stands `standoff` behind
// the wearer's back. `grams` covers the harness, the hub and the spokes, but not the wires.
pub table Frame | label: Str | degrees: Int | hub_radius: Int | ring_spacing: Int | standoff: Int
    | grams: Int {
  crest     | "Crest"     | 120 | 22 | 13 | 8  | 1000
  half_moon | "Half moon" | 180 | 20 | 10 | 10 | 1200
  shell     | "Shell"     | 220 | 18 | 11 | 12 | 1400
  sunburst  | "Sunburst"  | 280 | 18 | 9  | 15 | 1700
}

// `width` is across the vane of the longest plume. A ring should look solid up to `solid_percent`
// of its plumes' length. Beyond that, the tips are meant to stand apart.
pub table Feather | label: Str | shortest: Int | longest: Int | width: Int | solid_percent: Int
    | milligrams_per_cm: Int {
  goose    | "Goose"    | 15 | 35  | 7  | 65 | 90
  rooster  | "Rooster"  | 25 | 50  | 7  | 55 | 70
  ostrich  | "Ostrich"  | 35 | 80  | 20 | 75 | 190
  peacock  | "Peacock"  | 50 | 110 | 12 | 55 | 80
  pheasant | "Pheasant" | 50 | 130 | 6  | 40 | 120
}

// What's glued to the end of each plume in a ring.
pub table Tip | label: Str | milligrams: Int {
  bare        | "Bare"     | 0
  crystal     | "Crystal"  | 3000
  mirror      | "Mirror"   | 7000
}

// `behind` is how far a trimming hangs behind the wearer's back. The collar is worn on the chest,
// so it pulls the other way.
pub table Trimming | label: Str       | grams: Int | behind: Int {
  medallion        | "Gold medallion" | 320        | 18
  fringe           | "Bead fringe"    | 450        | 14
  lights           | "Fairy lights"   | 380        | 16
  collar           | "Jeweled collar" | 600        | -22
}

pub table Dye | label: Str   | color: Literal {
  white       | "White"      | "#f7f3ea"
  canary      | "Canary"     | "#ffe03d"
  gold        | "Gold"       | "#f5ae1b"
  tangerine   | "Tangerine"  | "#fb7417"
  scarlet     | "Scarlet"    | "#e3242b"
  wine        | "Wine"       | "#8f1440"
  rose        | "Rose"       | "#ff9ec4"
  fuchsia     | "Fuchsia"    | "#ec2a8f"
  violet      | "Violet"     | "#8440d6"
  royal       | "Royal blue" | "#2250d8"
  sky         | "Sky blue"   | "#72c6fa"
  turquoise   | "Turquoise"  | "#12bfb8"
  emerald     | "Emerald"    | "#0c9a52"
  lime        | "Lime"       | "#a2dc34"
  black       | "Black"      | "#26222c"
}

// Plumes are sold in lengths that go up by this many centimeters, as far as the feather's longest,
// and are then cut to size.
pub const length_step = 10

pub fn Feather.is_sold_in(self, length: Int) -> Bool {
  @shortest <= length <= @longest and (length % length_step == 0 or length == @longest)
}

pub fn Feather.sold_lengths(self) -> List<Int> {
  claim every length: Int { result.has(length) == @is_sold_in(length) }
  claim every later in 0..result.size {
    every earlier in 0..later { result[earlier] < result[later] }
  }

  List.filled_by(@longest + 1, length => length).filter(length => @is_sold_in(length))
}

// The plumes in a bundle are all alike, and are dyed together.
pub data Stock { dye: Dye, feather: Feather, length: Int } where feather.is_sold_in(length)

pub fn Stock.label(self) -> Text { "{@dye.label} {@feather.name}, {@length} cm" }

// Something that's bought. Plumes are dyed afterward, so their color doesn't matter.
pub type Item =
  | plume(feather: Feather, length: Int)
  | tip(Tip)
  | socket
  | wire
  | frame(Frame)
  | trimming(Trimming)

// The name that every view and sheet gives it.
pub fn Item.label(self) -> Text {
  match self {
    :plume(feather, length) => "{feather.label}, {length} cm"
    :tip(tip) => "{tip.label} tip"
    :socket => "Socket"
    :wire => "Wire"
    :frame(frame) => "{frame.label} frame"
    :trimming(trimming) => trimming.label
  }
}

pub Stock is Json
pub Item is Json
pub Frame is Json
pub Feather is Json
pub Tip is Json
pub Trimming is Json
pub Dye is Json

expect Feather.goose.sold_lengths() == [20, 30, 35]
expect Feather.ostrich.sold_lengths() == [40, 50, 60, 70, 80]
