// The altitude profile: a column for each night, with a dot at its height.
import locale
import ./nights { Night }

// Places an altitude between the bottom of the chart, at 0, and its top, at 100.
data Scale { low: Int, high: Int }

fn Scale.new(nights: [Night]) -> Scale {
  heights =
    nights.filter_map(night => night.altitude.map(it => Int(it))) + nights.filter_map(limit_of)
  Scale { low: heights.min() else 0, high: heights.max() else 0 }
}

// The margins leave room for ground below the lowest dot, and a label above the highest.
fn Scale.place(self, altitude: Int) -> Int { 85 - 70 * (@high - altitude) / max(1, @high - @low) }

fn limit_of(night: Night) -> Int? {
  if night.finding is :breaks(:too_high(limit)) { limit } else { none }
}

// The list beside a profile says the same in words, so screen readers skip it.
pub view Profile(nights: List<Night>, shows_dates: Bool = true) {
  live scale = Scale(nights)

  <div class="profile" aria-hidden="true">
    <div class="plot">
      <svg viewBox="0 0 {nights.size * 2} 100" preserveAspectRatio="none">
        for night in nights {
          altitude = night.altitude else continue
          climb = night.climb else continue
          (left, right) = (night.index * 2 - 1, night.index * 2 + 1)
          (from, to) = (100 - @scale.place(altitude - climb), 100 - @scale.place(altitude))
          <g class="{night.mark.name}">
            <polygon points="{left},100 {left},{from} {right},{to} {right},100"/>
            <line x1={left} y1={from} x2={right} y2={to}/>
          </g>
        }
      </svg>
      for night in nights {
        <Column night={night} scale={@scale} shows_date={shows_dates}/>
      }
    </div>
  </div>
}

view Column(night: Night, scale: Scale, shows_date: Bool) {
  <div class="column {night.mark.name}" class.arrival={night.is_arrival}>
    <div class="sky">
      if limit_of(night) is some(limit) {
        <span class="limit" style.bottom="{scale.place(limit)}%">"limit"</span>
      }
      if night.altitude is some(altitude) {
        <span class="dot" style.bottom="{scale.place(altitude)}%">{altitude.with_commas()}</span>
      }
    </div>
    <small>
      if shows_date { {locale.date(night.date, :month_and_day)} } else { "Night {night.index + 1}" }
    </small>
    <b>
      if night.altitude is none { "Missing" } else { {night.place} }
    </b>
  </div>
}
