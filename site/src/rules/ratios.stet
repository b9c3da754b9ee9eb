// How the vet writes a proportion down. It makes no difference to what she finds.
import ./health { Ailment }

// A proportion of this many percent, or more, is given as a multiple.
const multiples_from = 150

pub type Ratio = percent(Int) | multiple(hundredths: Int)

// `percent` has been rounded down, which never changes its nearest tenth.
pub fn ratio_of(ailment: Ailment, percent: Int) -> Ratio {
  if percent < multiples_from { return :percent(percent) }
  rounded = (percent + 5) / 10 * 10

  // "3.2 times" would be no reason for a trouble, where 3.2 times is sound.
  :multiple(if rounded <= ailment.limit < percent { percent } else { rounded })
}

pub fn limit_of(ailment: Ailment) -> Ratio { ratio_of(ailment, ailment.limit) }

// The space doesn't break, so a line never ends between the number and its "times".
pub fn Ratio.text(self) -> Text {
  match self {
    :percent(percent) => "{percent}%"
    :multiple(hundredths) => "{decimal(hundredths)}\u{a0}times"
  }
}

// Such as "143% of the muzzle" or "16.6 times the leg".
pub fn Ratio.against(self, whole: Str) -> Text {
  if self is :percent(_) { "{@text()} of {whole}" } else { "{@text()} {whole}" }
}

// The short form, for a chart's axis.
pub fn Ratio.label(self) -> Text {
  if self is :multiple(hundredths) { "{decimal(hundredths)}×" } else { @text() }
}

fn decimal(hundredths: Int) -> Text {
  (units, rest) = (hundredths / 100, hundredths % 100)
  if rest == 0 { return "{units}" }
  if rest % 10 == 0 { "{units}.{rest / 10}" } else { "{units}.{rest.zero_pad(2)}" }
}
