// A climber, sitting up in a sleeping bag. It stands on the origin, and is about 90 units tall.
import ../rules/cargo { Climber, climber_weight }
import ../rules/rivals { Rival }

pub type Mood = calm | uneasy | queasy | alarmed | smug | glum

// `rival` is who plays Blue, if a person doesn't.
pub view ClimberArt(
  climber: Climber,
  rival: Rival? = none,
  weight: Int = climber_weight,
  mood: Mood = :calm,
) {
  // The sleeping bag swells with each mouthful.
  live girth = 1.0 + F64(weight - climber_weight) * 0.035

  <g class="inked {climber.name} mood-{mood.name}">
    <g transform="scale({@girth} 1)">
      <path class="kit" d="M-20 0q-10-1-8-14q2-31 28-31t28 31q2 13-8 14z"/>
      <path d="M-24-26q24 8 48 0M-27-13q27 8 54 0" fill="none" opacity="0.3"/>
    </g>
    <Arms is_raised={mood is :alarmed | :smug}/>
    match (climber, rival) {
      (:red, _) | (:blue, none) => <HelmetedHead has_pigtails={climber == :red}/>
      (:blue, some(:doug)) => <DougsHead/>
      (:blue, some(:mabel)) => <MabelsHead/>
      (:blue, some(:ingrid)) => <IngridsHead/>
    }
    <Face mood={mood}/>
  </g>
}

view HelmetedHead(has_pigtails: Bool) {
  if has_pigtails {
    <path d="M-17-60q-13 6-9 22q10-4 12-14M17-60q13 6 9 22q-10-4-12-14" fill="#8c3f1d"/>
  }
  <circle class="skin" cy="-56" r="20"/>
  <path class="kit" d="M-23-63q1-24 23-24t23 24q-23-6-46 0z"/>
  <circle cy="-75" r="4.5" fill="#fff3b0"/>
}

// A ginger beard and a nightcap.
view DougsHead() {
  <g data-look="doug">
    <circle class="skin" cy="-56" r="20"/>
    <path d="M-21-58q-3 30 21 31t21-31q-5 9-12 7q-9-3-18 0q-7 2-12-7z" fill="#d9883b"/>
    <path class="kit" d="M-21-67q2-21 22-21q26 0 33 25l-6 2q-3-7-8-10v4z"/>
    <path d="M-10-83q5 5 5 12M5-86q5 6 5 15" fill="none" stroke="#fff" stroke-width="4"/>
    <path d="M-23-63v-7q23-6 46 0v7q-23-6-46 0z" fill="#fff"/>
    <circle cx="32" cy="-57" r="6" fill="#fff"/>
  </g>
}

// Silver curls, spectacles and a scarf.
view MabelsHead() {
  <g data-look="mabel" fill="#e9e6f2">
    <path d="M-19-41h38v10h-6v17h-11v-17h-21z" fill="#ffc44d"/>
    <circle cy="-81" r="8"/>
    for x in [-20, 20] { <circle cx={x} cy="-56" r="8"/> }
    <circle class="skin" cy="-56" r="20"/>
    <path d="M-22-60q-3-19 22-19t22 19q-14-2-22-11q-8 9-22 11z"/>
    for x in [-9, 9] {
      <circle cx={x} cy="-56" r="7.5" fill="#fff" fill-opacity="0.55" stroke="#a3246b"/>
    }
  </g>
}

// Flaxen plaits and a horned iron helmet.
view IngridsHead() {
  <g data-look="ingrid">
    for side in [-1, 1] {
      <g transform="scale({side} 1)">
        for y in [-28, -37, -46, -55] { <circle cx="21" cy={y} r="6" fill="#ffe07a"/> }
        <path d="M19-67q19-2 15-22q-5 11-19 11z" fill="#fff3e2"/>
      </g>
    }
    <circle class="skin" cy="-56" r="20"/>
    <path d="M-22-64q1-22 22-22t22 22z" fill="#aab6c4"/>
    <path d="M-23-63v-7h20v-16h6v16h20v7h-19l-4 7l-4-7z" fill="#6c7a8c"/>
  </g>
}

view Arms(is_raised: Bool) {
  for side in [-1, 1] {
    <g transform="scale({side} 1)">
      if is_raised {
        <path class="kit" d="M16-36l15-19l8 6l-15 21"/>
        <circle class="skin" cx="36" cy="-54" r="6"/>
      } else {
        <circle class="skin" cx="13" cy="-24" r="5.5"/>
      }
    </g>
  }
}

view Face(mood: Mood) {
  <g fill="none">
    match mood {
      :smug => <path d="M-12-55q4-6 8 0M4-55q4-6 8 0"/>
      :queasy => <path d="M-12-59l6 3l-6 3M12-59l-6 3l6 3"/>
      :alarmed | :uneasy => {
        for x in [-8, 8] {
          <circle cx={x} cy="-56" r="5" fill="#fff" stroke-width="1.2"/>
        }
        <path d="M-8-56v.1M8-56v.1" stroke-width="4"/>
      }
      else => <path d="M-8-57v2M8-57v2" stroke-width="4"/>
    }
    match mood {
      :calm => <path d="M-6-47q6 6 12 0"/>
      :uneasy => <path d="M-5-44l10-1"/>
      :queasy => <path d="M-9-45q3-4 6 0t6 0t6 0"/>
      :alarmed => <ellipse cy="-44" rx="4" ry="5" fill="#7a2236"/>
      :smug => <path d="M-8-49h16q-1 9-8 9t-8-9z" fill="#fff"/>
      :glum => <path d="M-6-43q6-7 12 0"/>
    }
  </g>
}
