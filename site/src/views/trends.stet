// A chart of each proportion that has ever troubled a champion.
import ../art/geometry { point }
import ../rules/calendar { Floor, first_year, generation_at, year_at, year_of }
import ../rules/generations { Generation }
import ../rules/health { Ailment, complaint }
import ../rules/hindsight { Trend, trends }
import ../rules/ratios { limit_of, ratio_in }

const plot_width = 240.0
const plot_height = 90.0

// `amended` and `outcrossed` are the stops to mark.
pub view Trends(history: [Generation], amended: [Floor], outcrossed: Floor?) {
  live found = trends(history)

  if not @found.is_empty() {
    <h2>"The vet's charts"</h2>
    <p>
      "Each follows one proportion through every champion. The shaded side is unsound, and a dashed line is an amendment."
      if outcrossed is some(floor) { " The triangle marks the outcross of {year_at(floor)}." }
    </p>
    <div class="trends">
      for trend in @found {
        <Chart trend={trend} history={history} amended={amended} outcrossed={outcrossed}/>
      }
    </div>
  }
}

view Chart(trend: Trend, history: [Generation], amended: [Floor], outcrossed: Floor?) {
  Trend { ailment, percents } = trend
  last = percents.size - 1
  top = 1.12 * F64(max(percents.max() else 0, ailment.limit))
  limit_y = y_of(ailment.limit, top)
  points = List.filled_by(percents.size, i => point(x_of(i, last), y_of(percents[i], top)).text())

  <figure class="trend">
    <figcaption>
      <strong>{complaint(ailment)}</strong>
      <span>{caption(ailment, history)}</span>
    </figcaption>
    <svg viewBox="-38 -4 {plot_width + 44.0} {plot_height + 20.0}" aria-hidden="true">
      if ailment.side == :at_least {
        <rect class="unsound" y={limit_y} width={plot_width} height={plot_height - limit_y}/>
      } else {
        <rect class="unsound" y="0" width={plot_width} height={limit_y}/>
      }
      for floor in amended {
        <path class="amended" d="M{x_of(generation_at(floor), last)} 0v{plot_height}"/>
      }
      // It's under the axis, where it can't hide an amendment of the same year.
      if outcrossed is some(floor) {
        <path
          class="outcrossed"
          d="M{x_of(generation_at(floor), last)} {plot_height + 2.0}l7 12h-14z"
        />
      }
      <path class="axis" d="M0 0V{plot_height}H{plot_width}"/>
      <path class="course" d="M{points.join("L")}"/>
      <text class="limit" x="-4" y={limit_y + 3.0}>{limit_of(ailment).label()}</text>
      <text y={plot_height + 13.0}>{first_year}</text>
      <text class="end" x={plot_width} y={plot_height + 13.0}>{year_of(last)}</text>
    </svg>
  </figure>
}

fn caption(ailment: Ailment, history: [Generation]) -> Text {
  last = history.size - 1
  before = ratio_in(history[0].champion().body, ailment)
  after = ratio_in(history[last].champion().body, ailment)
  whole = "the {ailment.whole.label}"

  // The second figure can only do without its words if it's of the same kind as the first.
  is_alike = (before is :percent(_)) == (after is :percent(_))
  "The {ailment.part.label} was {before.against(whole)} in {first_year}, and "
    + "{if is_alike { after.text() } else { after.against(whole) }} in {year_of(last)}."
}

fn x_of(generation: Int, last: Int) -> F64 { plot_width * F64(generation) / F64(max(1, last)) }

fn y_of(percent: Int, top: F64) -> F64 { plot_height * (1.0 - F64(percent) / top) }
