// How the vet writes a proportion down. It makes no difference to what she finds.
import ./anatomy { measure }
import ./health { Ailment, Trouble, examine, proportion, suffers_from }
import ./traits { Traits }

// A proportion of this many percent, or more, is given as a multiple.
const multiples_from = 150

pub type Ratio = percent(Int) | multiple(hundredths: Int)

pub fn ratio_of(trouble: Trouble) -> Ratio {
  usual = rounded(trouble.percent)
  if usual != limit_of(trouble.ailment) { return usual }

  // "3.2 times" would be no reason for a trouble, where 3.2 times is sound.
  :multiple((200 * trouble.part + trouble.whole) / (2 * trouble.whole))
}

// The figure for a dog who may or may not have this ailment.
pub fn ratio_in(body: Traits, ailment: Ailment) -> Ratio {
  spec part = measure(body, ailment.part)
  spec whole = measure(body, ailment.whole)
  spec is_just_past = ailment.side == :at_most
    and (ailment.limit + 1) * whole <= 100 * part < (ailment.limit + 5) * whole
  claim (result is :multiple(_)) == (2 * part >= 3 * whole)
  claim match result {
    :percent(percent) => percent * whole <= 100 * part < (percent + 1) * whole
    :multiple(hundredths) => is_nearest(hundredths, if is_just_past { 1 } else { 10 }, part, whole)
  }

  // Whoever compares the figure with the limit, as both are written, agrees with the vet.
  claim suffers_from(body, ailment)
    == if ailment.side == :at_least {
      in_hundredths(result) < in_hundredths(limit_of(ailment))
    } else {
      in_hundredths(result) > in_hundredths(limit_of(ailment))
    }

  // It's the figure that's in the dog's report.
  claim every trouble in examine(body) {
    if trouble.ailment == ailment { result == ratio_of(trouble) }
  }

  found = examine(body).first_where(trouble => trouble.ailment == ailment)
  if found is some(trouble) { ratio_of(trouble) } else { rounded(proportion(body, ailment)) }
}

pub fn limit_of(ailment: Ailment) -> Ratio {
  claim in_hundredths(result) == ailment.limit
  claim (result is :multiple(_)) == (ailment.limit >= 150)

  rounded(ailment.limit)
}

spec fn in_hundredths(ratio: Ratio) -> Int {
  match ratio {
    :percent(size) | :multiple(size) => size
  }
}

// `hundredths` is `part` over `whole`, to the nearest `step` hundredths, with halves up.
spec fn is_nearest(hundredths: Int, step: Int, part: Int, whole: Int) -> Bool {
  hundredths % step == 0
    and (2 * hundredths - step) * whole <= 200 * part < (2 * hundredths + step) * whole
}

// `percent` has been rounded down, which never changes its nearest tenth.
fn rounded(percent: Int) -> Ratio {
  if percent < multiples_from { :percent(percent) } else { :multiple((percent + 5) / 10 * 10) }
}

// The space doesn't break, so a line never ends between the number and its "times".
pub fn Ratio.text(self) -> Text {
  match self {
    :percent(percent) => "{percent}%"
    :multiple(hundredths) => "{decimal(hundredths)}\u{a0}times"
  }
}

// Such as "143% of the muzzle" or "16.6 times the leg".
pub fn Ratio.against(self, whole: Str) -> Text {
  if self is :percent(_) { "{@text()} of {whole}" } else { "{@text()} {whole}" }
}

// The short form, for a chart's axis.
pub fn Ratio.label(self) -> Text {
  if self is :multiple(hundredths) { "{decimal(hundredths)}×" } else { @text() }
}

fn decimal(hundredths: Int) -> Text {
  (units, rest) = (hundredths / 100, hundredths % 100)
  if rest == 0 { return "{units}" }
  if rest % 10 == 0 { "{units}.{rest / 10}" } else { "{units}.{rest.zero_pad(2)}" }
}
