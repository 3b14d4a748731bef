// The parts of the scene that stand still: the sky, the wall, the quay and the crane's rail.
import ../rules/layout { height, quay_top, wall_top, waterline, width }

pub view Scenery() {
  <defs><Gradients/><Patterns/></defs>
  <rect width={width} height={wall_top} fill="url(#dusk)"/>
  <rect width={width} height={wall_top} fill="url(#skyline)"/>
  <rect y={wall_top} width={width} height={quay_top - wall_top} fill="url(#lamplight)"/>
  <rect y={wall_top} width={width} height={quay_top - wall_top} fill="url(#plates)"/>
  <rect y={wall_top} width={width} height="5" fill="#10151a"/>
  <rect y={quay_top} width={width} height={waterline - quay_top} fill="url(#quay)"/>
  <rect y={waterline} width={width} height={height - waterline} fill="url(#water)"/>
  <rect width={width} height="34" fill="url(#truss)"/>
}

view Gradients() {
  <linearGradient id="dusk" x2="0" y2="1">
    <stop stop-color="#3b3556"/>
    <stop offset="1" stop-color="#d9805a"/>
  </linearGradient>
  <radialGradient id="lamplight" cy="0.4" r="0.75">
    <stop stop-color="#37434b"/>
    <stop offset="1" stop-color="#1a2127"/>
  </radialGradient>
  <linearGradient id="water" x2="0" y2="1">
    <stop stop-color="#0a2229"/>
    <stop offset="0.15" stop-color="#134049"/>
    <stop offset="0.6" stop-color="#18545c"/>
    <stop offset="1" stop-color="#0f3841"/>
  </linearGradient>
}

view Patterns() {
  <pattern id="skyline" width="470" height={wall_top} patternUnits="userSpaceOnUse">
    <path
      fill="#2a2438"
      d="M0 62V50h30l18-9v9l18-9v9l18-9v15h22l3-38h7l3 38h31V44h46v12h24q26-26 52 0h28V38h8v10h40v8h20l2-26h6l2 26h26l22-12 22 12h22v6z"
    />
  </pattern>
  <pattern id="plates" y={wall_top} width="280" height="241" patternUnits="userSpaceOnUse">
    <path d="M0 241H280V0" fill="none" stroke="#0004" stroke-width="3"/>
    <path
      d="M11 18v220M268 18v220"
      stroke="#ffffff12"
      stroke-width="4"
      stroke-linecap="round"
      stroke-dasharray="0 41"
    />
  </pattern>
  <pattern id="quay" y={quay_top} width="56" height="22" patternUnits="userSpaceOnUse">
    <path d="M0 0h56v22H0z" fill="#17181a"/>
    <path d="M7 0h14l-7 8H0zM35 0h14l-7 8H28z" fill="#b98f25"/>
    <path d="M1 9h54v12H1z" fill="#3b3a38"/>
  </pattern>
  <pattern id="truss" width="50" height="34" patternUnits="userSpaceOnUse">
    <path d="M0 30 25 9 50 30" fill="none" stroke="#a97c16" stroke-width="3"/>
    <path d="M0 8h50M0 31h50" stroke="#e9b42c" stroke-width="5"/>
  </pattern>
}
