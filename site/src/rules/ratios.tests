import ./traits { ordinary }

fn label(ailment: Ailment, part: Int, whole: Int) -> Text {
  ratio_of(Trouble { ailment, part, whole, percent: part * 100 / whole }).label()
}

test "multiples begin at 150%, and go to the nearest tenth, with halves up and no .0" {
  expect [0, 91, 145, 149, 150, 154, 155, 194, 195, 204, 205, 995, 1662].map(
    it => rounded(it).label()
  )
    == [
      "0%", "91%", "145%", "149%", "1.5×", "1.5×", "1.6×", "1.9×", "2×", "2×", "2.1×", "10×",
      "16.6×",
    ]
}

test "a trouble that would round to its own limit is given to the nearest hundredth" {
  expect [3210, 3214, 3215, 3249, 3250].map(back => label(:long_spine, back, 1000))
    == ["3.21×", "3.21×", "3.22×", "3.25×", "3.3×"]
  expect [302, 308, 310, 642].map(neck => label(:long_throat, neck, 200))
    == ["1.51×", "1.54×", "1.6×", "3.2×"]
  expect label(:stilts, 302, 200) == "1.5×"
}

test "a sound proportion is given to a tenth, even if that's its limit" {
  bodies = List.filled_by(1001, level => ordinary().changing(:back, level))
  for (percent, figure) in [(314, "3.1×"), (315, "3.2×"), (320, "3.2×"), (321, "3.21×")] {
    body = bodies.first_where(it => proportion(it, :long_spine) == percent) else panic("no dog")
    expect ratio_in(body, :long_spine).label() == figure
  }
}

test "the limits are written as the proportions are" {
  expect Ailment.all.map(ailment => limit_of(ailment).label())
    == ["40%", "50%", "1.5×", "24%", "3.2×", "70%", "90%", "78%", "45%", "65%", "80%", "100%"]
}

test "a percentage is of something, and a multiple stays on a line with its times" {
  expect rounded(143).against("the muzzle") == "143% of the muzzle"
  expect rounded(1662).against("the leg") == "16.6\u{a0}times the leg"
}

// The skin fold's limit is far from any multiple, and a float holds each half exactly.
test "a multiple is what dividing the two lengths gives" {
  for whole in 3..=120 {
    for part in (3 * whole).ceil_div(2)..=2000 by 7 {
      tenths = (F64(10 * part) / F64(whole) + 0.5).floor()
      expect label(:smothered, part, whole) == "{(tenths / 10.0).to_fixed(1)}×".replace(".0", "")
    }
  }
}
