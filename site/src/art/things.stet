// The cookware and the food. Each stands on the origin, and is about 60 units wide.
import ../rules/cargo { Thing }

pub view ThingArt(thing: Thing) {
  <g class="inked">
    match thing {
      :kettle => <Kettle/>
      :skillet => <Skillet/>
      :saucepan => <Saucepan/>
      :melon => <Melon/>
      :loaf => <Loaf/>
      :pancakes => <Pancakes/>
      :cheese => <Cheese/>
      :banana => <Banana/>
      :egg => <Egg/>
      :doughnut => <Doughnut/>
    }
  </g>
}

view Kettle() {
  <path class="steam" d="M-33-42q-6-6 0-11t0-11" fill="none" stroke="#fff" stroke-width="3.5"/>
  <path d="M-15-34q0-22 17-22t17 22" fill="none" stroke-width="4.5"/>
  <path d="M-20-10q-11-5-16-25l8-2q3 10 11 12z" fill="#8fa3b3"/>
  <path d="M-23 0q-6-38 25-38t25 38z" fill="#b9c9d4"/>
  <circle cx="2" cy="-41" r="4" fill="#e4572e"/>
  <path d="M-13-11q0-14 8-19" fill="none" stroke="#fff" stroke-width="3"/>
}

view Skillet() {
  <path d="M14-26l21-17q5 0 4 6l-19 18z" fill="#a9683a"/>
  <path d="M-35-19q2 19 28 19t28-19z" fill="#3b4252"/>
  <ellipse cx="-7" cy="-20" rx="28" ry="14" fill="#69748c"/>
  <ellipse cx="-7" cy="-18" rx="20" ry="8.5" fill="#485166" stroke="none"/>
  <path d="M-20-19q4-4 12-4" fill="none" stroke="#aab4c8"/>
}

view Saucepan() {
  <path d="M15-27l21-7q4 2 2 6l-23 8z" fill="#3b4252"/>
  <path d="M-27-30h44v23q0 7-7 7h-30q-7 0-7-7z" fill="#d9814a"/>
  <circle cx="-5" cy="-41" r="4" fill="#3b4252"/>
  <path d="M-29-30q24-17 48 0z" fill="#eda877"/>
  <path d="M-19-23v14" stroke="#ffd9b8" stroke-width="3"/>
}

view Melon() {
  <g transform="rotate(-10 0 -18)">
    <path d="M-33-34a33 34 0 0 0 66 0z" fill="#3f9b4f"/>
    <path d="M-26-33a26 26 0 0 0 52 0z" fill="#f4586a" stroke="#e9f5cf" stroke-width="3"/>
    <path d="M-33-34h66M-14-25l-1 3M0-19v3M14-25l1 3M0-28v1"/>
  </g>
}

view Loaf() {
  <path d="M-27 0q-9-4-4-18q7-18 31-18t31 18q5 14-4 18z" fill="#cf8b45"/>
  <path d="M-17-17l7-10M-3-17l7-11M11-16l6-9" stroke="#fbe3b5" stroke-width="4.5"/>
}

view Pancakes() {
  <path d="M-34-6h68q-6 6-14 6h-40q-8 0-14-6z" fill="#fff"/>
  for top in [-16, -26, -36] {
    <rect x="-26" y={top} width="52" height="10" rx="5" fill="#f0bd6b"/>
  }
  <path
    d="M-19-35h38q1 8-5 7q0 13-5 13t-5-12q-6 2-10-1q-1 7-5 7t-3-8q-6 0-5-6"
    fill="#8f4518"
    stroke="none"
  />
  <rect x="-7" y="-43" width="14" height="7" rx="2" fill="#fff2a1"/>
}

view Cheese() {
  <path d="M-28-21l38-19q15 4 18 17z" fill="#ffe58a"/>
  <path d="M-28-21l56-2v23h-56z" fill="#ffc933"/>
  <g fill="#d99a13" stroke="none">
    <circle cx="-14" cy="-10" r="4.5"/>
    <circle cx="4" cy="-14" r="3"/>
    <circle cx="17" cy="-8" r="4"/>
  </g>
}

view Banana() {
  <path d="M-31-19q34 9 49-21l1-6h6l1 8q6 36-29 37q-20 0-28-13z" fill="#ffdd4a"/>
  <path d="M-22-12q33 6 43-21" fill="none" stroke="#d9a514"/>
}

view Egg() {
  <path d="M-13-23q0-24 13-24t13 24z" fill="#fffaf0"/>
  <path d="M-16-24h32q0 13-11 17l7 7h-24l7-7q-11-4-11-17z" fill="#58b8b0"/>
  <path d="M-9-18h18" stroke="#fff" stroke-dasharray="0.1 6" stroke-width="3"/>
}

view Doughnut() {
  <ellipse cy="-19" rx="25" ry="19" fill="#dfa060"/>
  <path d="M-24-23a24 16 0 0 1 48 0q-1 10-9 9q-4 7-12 4q-8 4-13-2q-13 1-14-11z" fill="#f78fbd"/>
  <ellipse cy="-24" rx="7" ry="4.5" fill="#8a5527"/>
  <path d="M-16-25l2-3M12-31l3 2M14-21l3-1M-8-16l3 1M-6-34h3" stroke="#fff"/>
}
