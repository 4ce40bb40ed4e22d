fn even_fan(width: Int) -> Extent { Extent { left: F64(width) / 2.0, right: F64(width) / 2.0 } }

// Five fans of 236 cm and four spaces of 30 cm make exactly 13 m.
expect formation(even_fan(236), Workshop {}) == Formation { width: 236, across: 5, rows: 16 }

expect formation(even_fan(237), Workshop { dancers: 81 })
  == Formation { width: 237, across: 4, rows: 21 }

expect formation(even_fan(64), Workshop {}) == Formation { width: 80, across: 12, rows: 7 }

expect formation(even_fan(101), Workshop { avenue_width: 100 })
  == Formation { width: 101, across: 0, rows: 0 }

expect formation(even_fan(236), Workshop { dancers: 12 }).row_sizes(12) == [5, 5, 2]

// The two sides are added before they're rounded.
expect formation(Extent { left: 40.2, right: 45.3 }, Workshop {}).width == 86
