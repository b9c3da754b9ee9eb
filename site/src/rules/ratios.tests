fn labels(ailment: Ailment, percents: [Int]) -> List<Text> {
  percents.map(percent => ratio_of(ailment, percent).label())
}

test "multiples begin at 150%, and go to the nearest tenth, with halves up and no .0" {
  expect labels(:stilts, [0, 91, 145, 149, 150, 154, 155, 194, 195, 204, 205, 995, 1662]) == [
    "0%", "91%", "145%", "149%", "1.5×", "1.5×", "1.6×", "1.9×", "2×", "2×", "2.1×", "10×", "16.6×",
  ]
}

test "a trouble that would round to its own limit is given to a hundredth" {
  expect labels(:long_spine, [151, 314, 315, 319, 320, 321, 324, 325])
    == ["1.5×", "3.1×", "3.2×", "3.2×", "3.2×", "3.21×", "3.24×", "3.3×"]
  expect labels(:long_throat, [149, 150, 151, 154, 155, 321])
    == ["149%", "1.5×", "1.51×", "1.54×", "1.6×", "3.2×"]
}

test "the limits are written as the proportions are" {
  expect Ailment.all.map(ailment => limit_of(ailment).label())
    == ["40%", "50%", "1.5×", "24%", "3.2×", "70%", "90%", "78%", "45%", "65%", "80%", "100%"]
}

test "a percentage is of something, and a multiple stays on a line with its times" {
  expect ratio_of(:smothered, 143).against("the muzzle") == "143% of the muzzle"
  expect ratio_of(:long_spine, 1662).against("the leg") == "16.6\u{a0}times the leg"
}

// The skin fold's limit is far from any multiple, and a float holds each half exactly.
test "a multiple is what dividing the two lengths gives" {
  for whole in 3..=120 {
    for part in (3 * whole).ceil_div(2)..=2000 by 7 {
      tenths = (F64(10 * part) / F64(whole) + 0.5).floor()
      expect ratio_of(:smothered, part * 100 / whole).label()
        == "{(tenths / 10.0).to_fixed(1)}×".replace(".0", "")
    }
  }
}
