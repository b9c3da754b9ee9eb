// The vet's report on one dog.
import icons { Icon }
import ../rules/anatomy { centimeters }
import ../rules/health { Ailment, Trouble, complaint }
import ../rules/ratios { limit_of, ratio_of }

// The proportion that caused a trouble, in words. Wherever a trouble is named, this goes with it.
pub fn cause(trouble: Trouble) -> Text {
  ailment = trouble.ailment
  side = if ailment.side == :at_least { "at least" } else { "at most" }
  comparison = ratio_of(trouble).against("the {ailment.whole.label}")
  "The {ailment.part.label} ({centimeters(trouble.part)}) is {comparison} "
    + "({centimeters(trouble.whole)}). Sound is {side} {limit_of(ailment).text()}."
}

pub view Report(troubles: [Trouble], measured: Ailment?, on.measure: Ailment) {
  <section class="report" aria-label="The vet's report">
    if troubles.is_empty() {
      <AllClear/>
    } else {
      <h3 class="eyebrow">"The vet's report"</h3>
      <ul>
        for trouble in troubles {
          <li>
            <button
              class="plain"
              aria-pressed={measured == trouble.ailment}
              on.click={on.measure(trouble.ailment)}
            >
              <Finding trouble={trouble}/>
            </button>
          </li>
        }
      </ul>
    }
  </section>
}

// The same report, for a dog who isn't in the ring to be measured.
pub view Notes(troubles: [Trouble]) {
  <div class="report">
    if troubles.is_empty() {
      <AllClear/>
    } else {
      <p class="eyebrow">"The vet's report"</p>
      <ul>
        for trouble in troubles { <li><Finding trouble={trouble}/></li> }
      </ul>
    }
  </div>
}

view AllClear() {
  <p class="all-clear">
    <Icon name={icons.stethoscope}/>"The vet finds no trouble with breathing or walking."
  </p>
}

pub view Finding(trouble: Trouble) {
  function = trouble.ailment.function

  <span class="finding {function.name}">
    <Icon name={if function == :breathing { icons.wind } else { icons.paw_print }}/>
    <strong><span class="sr-only">"{function.label}: "</span>{complaint(trouble.ailment)}</strong>
    <span class="cause">{cause(trouble)}</span>
  </span>
}
