// A climber, sitting up in a sleeping bag. It stands on the origin, and is about 90 units tall.
import ../rules/cargo { Climber, climber_weight }

pub type Mood = calm | uneasy | queasy | alarmed | smug | glum

pub view ClimberArt(climber: Climber, weight: Int = climber_weight, mood: Mood = :calm) {
  // The sleeping bag swells with each mouthful.
  live girth = 1.0 + F64(weight - climber_weight) * 0.035

  <g class="inked {climber.name} mood-{mood.name}">
    <g transform="scale({@girth} 1)">
      <path class="kit" d="M-20 0q-10-1-8-14q2-31 28-31t28 31q2 13-8 14z"/>
      <path d="M-24-26q24 8 48 0M-27-13q27 8 54 0" fill="none" opacity="0.3"/>
    </g>
    <Arms is_raised={mood is :alarmed | :smug}/>
    if climber == :red {
      <path d="M-17-60q-13 6-9 22q10-4 12-14M17-60q13 6 9 22q-10-4-12-14" fill="#8c3f1d"/>
    }
    <circle class="skin" cy="-56" r="20"/>
    <path class="kit" d="M-23-63q1-24 23-24t23 24q-23-6-46 0z"/>
    <circle cy="-75" r="4.5" fill="#fff3b0"/>
    <Face mood={mood}/>
  </g>
}

view Arms(is_raised: Bool) {
  for side in [-1, 1] {
    <g transform="scale({side} 1)">
      if is_raised {
        <path class="kit" d="M16-36l15-19l8 6l-15 21"/>
        <circle class="skin" cx="36" cy="-54" r="6"/>
      } else {
        <circle class="skin" cx="13" cy="-24" r="5.5"/>
      }
    </g>
  }
}

view Face(mood: Mood) {
  <g fill="none">
    match mood {
      :smug => <path d="M-12-55q4-6 8 0M4-55q4-6 8 0"/>
      :queasy => <path d="M-12-59l6 3l-6 3M12-59l-6 3l6 3"/>
      :alarmed | :uneasy => {
        for x in [-8, 8] {
          <circle cx={x} cy="-56" r="5" fill="#fff" stroke-width="1.2"/>
        }
        <path d="M-8-56v.1M8-56v.1" stroke-width="4"/>
      }
      else => <path d="M-8-57v2M8-57v2" stroke-width="4"/>
    }
    match mood {
      :calm => <path d="M-6-47q6 6 12 0"/>
      :uneasy => <path d="M-5-44l10-1"/>
      :queasy => <path d="M-9-45q3-4 6 0t6 0t6 0"/>
      :alarmed => <ellipse cy="-44" rx="4" ry="5" fill="#7a2236"/>
      :smug => <path d="M-8-49h16q-1 9-8 9t-8-9z" fill="#fff"/>
      :glum => <path d="M-6-43q6-7 12 0"/>
    }
  </g>
}
