// Finished designs to start from.
import ./design { Design, Ring }

pub const firebird = Design {
  name: "Firebird",
  frame: :shell,
  lean: 8,
  trimmings: [:medallion, :collar],
  rings: [
    Ring { ..Ring(:goose, 19, 28, 24, [:white, :canary]), tip: :crystal },
    Ring(:ostrich, 19, 48, 38, [:gold]),
    Ring { ..Ring(:ostrich, 29, 70, 52, [:tangerine, :scarlet, :fuchsia, :violet]), band: 4 },
    Ring { ..Ring(:pheasant, 29, 100, 70, [:gold, :scarlet]), edge: :staggered, tip: :crystal },
  ],
}

const amazon = Design {
  name: "Amazon",
  frame: :half_moon,
  trimmings: [:medallion, :fringe],
  rings: [
    Ring(:rooster, 25, 34, 30, [:canary, :lime]),
    Ring(:ostrich, 17, 50, 46, [:turquoise]),
    Ring(:ostrich, 25, 66, 60, [:royal]),
    Ring { ..Ring(:peacock, 45, 100, 86, [:emerald]), edge: :staggered },
  ],
}

const moon_queen = Design {
  name: "Moon queen",
  frame: :sunburst,
  lean: 4,
  trimmings: [:lights, :collar],
  rings: [
    Ring(:ostrich, 21, 40, 36, [:royal]),
    Ring(:ostrich, 27, 52, 44, [:sky]),
    Ring { ..Ring(:ostrich, 41, 78, 62, [:white]), edge: :points, tip: :crystal },
  ],
}

const flamingo = Design {
  name: "Flamingo",
  frame: :crest,
  lean: 14,
  trimmings: [:fringe],
  rings: [
    Ring(:goose, 14, 24, 35, [:white]),
    Ring(:ostrich, 14, 35, 56, [:rose]),
    Ring(:ostrich, 20, 38, 80, [:fuchsia]),
    Ring { ..Ring(:pheasant, 22, 50, 100, [:emerald, :lime]), tip: :mirror },
  ],
}

const rainbow_wave = Design {
  name: "Rainbow wave",
  frame: :shell,
  is_symmetrical: false,
  trimmings: [:medallion],
  rings: [
    Ring { ..Ring(:ostrich, 18, 44, 35, [:white]), right_length: 54 },
    Ring {
      ..Ring(:ostrich, 32, 62, 42, [
        :scarlet, :tangerine, :canary, :lime, :emerald, :turquoise, :royal, :violet,
      ]),
      right_length: 80,
      band: 4,
    },
    Ring { ..Ring(:pheasant, 24, 80, 50, [:white]), right_length: 110, tip: :crystal },
  ],
}

pub const all: List<Design> = [firebird, amazon, moon_queen, flamingo, rainbow_wave]
