// The cliff at dawn, 600 units wide and 450 high.

// `daylight` runs from 0 to 1, and lifts the sun.
pub view Scenery(daylight: F64) {
  <defs>
    <linearGradient id="sky" x2="0" y2="1">
      <stop offset="0" stop-color="#4b4a9c"/>
      <stop offset="0.3" stop-color="#d6799a"/>
      <stop offset="0.55" stop-color="#ffcf8a"/>
    </linearGradient>
    <linearGradient id="haze" x2="0" y2="1">
      <stop offset="0" stop-color="#f7c9c4" stop-opacity="0"/>
      <stop offset="1" stop-color="#f7c9c4" stop-opacity="0.75"/>
    </linearGradient>
  </defs>
  <rect width="600" height="450" fill="url(#sky)"/>
  <g class="sun" fill="#fff6d0" style.translate="535px {190.0 - 120.0 * daylight}px">
    <circle r="62" opacity="0.14"/>
    <circle r="42" opacity="0.25"/>
    <circle r="25"/>
  </g>
  <Mountains/>
  <g class="clouds" stroke="#ffe9dc" stroke-linecap="round" opacity="0.55">
    <path d="M430 70h80M465 61h70M530 122h80M380 372h110M430 384h130" stroke-width="11"/>
  </g>
  <path
    class="birds"
    d="M470 120q7-8 12 0q5-8 12 0M498 103q5-6 9 0q4-6 9 0"
    fill="none"
    stroke="#3d2b52"
    stroke-width="2"
  />
  <Cliff/>
  <rect y="330" width="600" height="120" fill="url(#haze)"/>
}

view Mountains() {
  <path d="M280 260l90-62l40 22l48-44l52 50l34-20l56 34v210h-320z" fill="#bd84ab"/>
  <path d="M458 176l24 23l-15-3l-7 9l-9-10l-17 3z" fill="#ffe6dc"/>
  <path d="M240 330l110-66l60 36l70-48l50 36l70-40v202h-360z" fill="#8a669f"/>
  <path d="M180 420l130-70l70 40l90-56l70 44l60-36v108h-420z" fill="#5b4c88"/>
}

view Cliff() {
  <path
    d="M0 0h452l-18 42l-26 18l-6 62l-28 48l6 50l-46 66l-10 58l-52 46l-22 60h-250z"
    fill="#8a4f4d"
  />
  <path
    d="M452 0l-18 42l-26 18l-6 62l-28 48l6 50l-46 66l-10 58l-52 46l-22 60h-42l28-74l50-44l8-60l48-62l-6-50l28-46l4-66l24-48z"
    fill="#c97b5c"
  />
  <path d="M0 0h150l-30 70l14 60l-52 90l10 90l-40 60l8 80h-60z" fill="#623b4c"/>
  <path
    d="M0 60l48 50l-18 100l-30 40zM196 0h60l-26 64l-44 40l14-56zM130 350l60-20l-20 70l-46 50z"
    fill="#3d2b52"
    opacity="0.25"
  />
  <path
    d="M150 0l-30 70l14 60l-52 90l10 90l-40 60M120 70l-44 12M345 14l-14 46l10 30M190 330l-20 70l14 30M30 300l32-10"
    fill="none"
    stroke="#432a42"
    stroke-width="2.5"
  />
  <path
    d="M407 76l20-18M407 76l27-5M407 76l9-25M74 82l-9-15M74 82l1-19M74 82l11-14"
    stroke="#7fa55f"
    stroke-width="4"
    stroke-linecap="round"
  />
}
