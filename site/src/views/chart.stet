// Draws lanes against a calendar, with a line at the chosen day.
import locale
import ../calendar
import ../lanes { Bar, Lane, Scale }
import ../rules/approval { Credit }
import ../rules/days { Day }
import ../words

// `children` is drawn over the lanes, each of which is 2rem high.
pub view Chart(lanes: [Lane], scale: Scale, label: Str, children: view()) {
  <figure class="chart" aria-label={label}>
    <div class="labels">
      for lane in lanes { <span>{lane.label}</span> }
    </div>
    <div class="plot">
      <div class="future" style.left="{scale.percent(calendar.today)}%"></div>
      for date in scale.quarters() key "{date}" {
        <span
          class="tick"
          class.year={date.month == 1}
          style.left="{scale.percent(Day.from_date(date))}%"
        >
          <span>
            if date.month == 1 { "{date.year}" } else { {locale.date(date, :short_month)} }
          </span>
        </span>
      }
      for lane in lanes {
        <div class="lane" role="group" aria-label={lane.label}>
          for bar in lane.bars { <StatusBar bar={bar} scale={scale}/> }
          for credit in lane.marks key credit.job { <JobMark credit={credit} scale={scale}/> }
        </div>
      }
      children()
      <div class="cursor" style.left="{scale.percent(calendar.day)}%"></div>
    </div>
    <figcaption>
      <span><i class="swatch is-training"></i>"In training"</span>
      <span><i class="swatch is-approved"></i>"Approved"</span>
      <span><i class="swatch is-lapsed"></i>"Lapsed"</span>
      <span><i class="swatch is-expired"></i>"Certificate expired"</span>
      <span><i class="dot"></i>"Job"</span>
      <span><i class="dot supervised"></i>"Job under supervision"</span>
      <span>
        if calendar.is_forecast {
          "Faded: if only the bookings go ahead"
        } else {
          "Faded: if nothing more is done"
        }
      </span>
    </figcaption>
  </figure>
}

view StatusBar(bar: Bar, scale: Scale) {
  end = if bar.last is some(last) { " to {words.date(last)}" } else { "" }
  text = "{bar.status.label} from {words.date(bar.first)}{end}"

  <span
    class="bar is-{bar.status.name}"
    role="img"
    tabindex="0"
    aria-label={text}
    data-tip={text}
    style.left="{scale.percent(bar.first)}%"
    style.right="{100.0 - scale.percent(bar.last?.plus(1) else scale.last)}%"
  ></span>
}

view JobMark(credit: Credit, scale: Scale) {
  <span
    class="dot"
    class.supervised={credit.role == :trainee}
    data-tip="{words.date(credit.day)}: {words.role(credit.role)}"
    style.left="{scale.percent(credit.day)}%"
  ></span>
}
