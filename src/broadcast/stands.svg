<svg xmlns="http://www.w3.org/2000/svg">
<!-- The seats rise behind the plant, mostly above the top of the floor shot. -->
<defs>
<g id="seat">
  <rect x="5" y="5" width="30" height="25" rx="7" fill="#3b3141"/>
  <rect x="8" y="7" width="24" height="3" rx="1.5" fill="#574a5e"/>
  <rect x="17" y="14" width="6" height="3" rx="1" fill="#6d6a72"/>
  <rect x="4" y="29" width="32" height="7" rx="3" fill="#4b3f52"/>
  <path d="M9 36v7M31 36v7" stroke="#1b202c" stroke-width="2"/>
</g>
<pattern id="seats" y="-270" width="40" height="96" patternUnits="userSpaceOnUse">
  <rect width="40" height="96" fill="#0b0e15"/>
  <path d="M0 45h40M0 93h40" stroke="#1a2130" stroke-width="5"/>
  <use href="#seat"/><use href="#seat" y="48"/>
</pattern>
<pattern id="steps" y="-270" width="40" height="24" patternUnits="userSpaceOnUse">
  <rect width="40" height="24" fill="#10151f"/><rect y="19" width="40" height="3" fill="#283043"/>
  <circle cx="4" cy="14" r="1.2" fill="#b79a55"/><circle cx="36" cy="14" r="1.2" fill="#b79a55"/>
</pattern>
<linearGradient id="gloom" x2="0" y2="1"><stop stop-color="#060810" stop-opacity=".2"/><stop offset=".6" stop-color="#060810" stop-opacity=".4"/><stop offset="1" stop-color="#060810" stop-opacity=".88"/></linearGradient>
<linearGradient id="moonlight" x2="0" y2="1"><stop stop-color="#a9c4ff" stop-opacity=".2"/><stop offset="1" stop-color="#a9c4ff" stop-opacity="0"/></linearGradient>
<radialGradient id="exit-glow"><stop stop-color="#3fe08a" stop-opacity=".3"/><stop offset="1" stop-color="#3fe08a" stop-opacity="0"/></radialGradient>
<radialGradient id="title-shade"><stop offset=".35" stop-color="#04060a" stop-opacity=".85"/><stop offset="1" stop-color="#04060a" stop-opacity="0"/></radialGradient>

<g id="stands">
  <rect y="-410" width="1280" height="626" fill="#0a0d14"/>
  <rect y="-270" width="1280" height="485" fill="url(#seats)"/>
  <path d="M160-270h40v485h-40zM600-270h40v485h-40zM1080-270h40v485h-40z" fill="url(#steps)"/>

  <!-- A foam finger, a reserved seat, and somebody's flask and hard hat. -->
  <g transform="translate(381 -46) rotate(14)">
    <path d="M-9 0v-8q-4-3-4-10 0-4 5-3v-19q3.5-5 7 0v16q13-2 13 5 0 8-3 11v8z" fill="#e9e2c8"/>
    <text x="0" y="-10" font-size="6" font-weight="700" fill="#3b3141">No. 1</text>
  </g>
  <g transform="translate(260 -61) rotate(-4)">
    <rect x="-15" y="-6" width="30" height="11" fill="#d5dbe6"/><text y="1.5" font-size="5" fill="#10151e">RESERVED</text>
  </g>
  <g transform="translate(940 -1)">
    <rect x="-5" y="-21" width="10" height="21" rx="2" fill="#4f9c86"/><rect x="-4" y="-26" width="8" height="6" rx="1" fill="#c3cad4"/>
    <path d="M28 0h26v-3h-3a10 11 0 0 0-20 0h-3z" fill="#e3c23f"/>
  </g>
  <g transform="translate(800 22) rotate(2)">
    <rect x="-52" width="104" height="22" fill="#b9bcc2"/><text y="16" font-size="13" font-weight="700" fill="#2a2330">AFTER YOU</text>
  </g>

  <rect y="-410" width="1280" height="626" fill="url(#gloom)"/>
  <path d="M130-410h110l240 580H290zM660-410h110l240 580H820z" fill="url(#moonlight)"/>
  <rect x="1078" y="-312" width="44" height="42" fill="#04060a"/>
  <circle cx="1100" cy="-322" r="90" fill="url(#exit-glow)"/>
  <rect x="1084" y="-329" width="32" height="13" rx="2" fill="#12442c"/>
  <text x="1100" y="-319" font-size="10" font-weight="700" fill="#8dffc0">EXIT</text>
</g>

<g id="title-card">
  <ellipse cx="640" cy="330" rx="760" ry="210" fill="url(#title-shade)"/>
  <text x="640" y="330" font-family="Georgia, serif" font-size="66" fill="#f1f4fa">The Night Shift Bows Back</text>
  <text x="640" y="382" font-size="20" letter-spacing="6" fill="#8793a8"><tspan fill="#ffb13b">AMBER</tspan> v <tspan fill="#5b9dff">COBALT</tspan></text>
</g>
</defs>
</svg>
