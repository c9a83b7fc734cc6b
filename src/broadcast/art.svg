<svg xmlns="http://www.w3.org/2000/svg">
<!-- Shapes that every broadcast uses. None may be animated. In an id, 0 is Amber and 1 is Cobalt. -->
<defs>
<clipPath id="frame"><rect width="1280" height="720"/></clipPath>
<radialGradient id="glow0"><stop stop-color="#ffb13b" stop-opacity=".4"/><stop offset="1" stop-color="#ffb13b" stop-opacity="0"/></radialGradient>
<radialGradient id="glow1"><stop stop-color="#5b9dff" stop-opacity=".4"/><stop offset="1" stop-color="#5b9dff" stop-opacity="0"/></radialGradient>
<radialGradient id="arc-glow"><stop stop-color="#fff"/><stop offset=".07" stop-color="#e9f1ff" stop-opacity=".85"/><stop offset=".25" stop-color="#ffe3a1" stop-opacity=".25"/><stop offset="1" stop-color="#ffd27a" stop-opacity="0"/></radialGradient>
<radialGradient id="fault-glow"><stop stop-color="#ff3b3b" stop-opacity=".65"/><stop offset="1" stop-color="#ff3b3b" stop-opacity="0"/></radialGradient>
<linearGradient id="caption-shade" x2="0" y2="1"><stop stop-color="#04060a" stop-opacity="0"/><stop offset=".35" stop-color="#04060a" stop-opacity=".88"/></linearGradient>
<linearGradient id="floor" x2="0" y2="1"><stop stop-color="#141a25"/><stop offset="1" stop-color="#06080d"/></linearGradient>
<linearGradient id="sheen" x2="0" y2="1"><stop stop-color="#cfe0ff" stop-opacity=".2"/><stop offset=".45" stop-opacity=".1"/><stop offset="1" stop-opacity=".65"/></linearGradient>

<pattern id="belt" y="462" width="22" height="18" patternUnits="userSpaceOnUse">
  <rect width="22" height="18" fill="#0a0d13"/><rect width="20" height="5" fill="#394253"/><circle cx="11" cy="12" r="3.5" fill="#222a38"/>
</pattern>
<pattern id="hazard" width="28" height="8" patternUnits="userSpaceOnUse">
  <rect width="28" height="8" fill="#0a0d13"/><path d="M0 8 8 0h14l-8 8z" fill="#4a4222"/>
</pattern>

<g id="plant">
  <rect y="215" width="1280" height="112" fill="#0c1018"/>
  <path d="M0 215h1280M0 240h1280" stroke="#171e2b" stroke-width="3"/>
  <rect y="326" width="1280" height="28" fill="#171e2b"/>
  <rect y="354" width="1280" height="126" fill="#0a0d14"/>
  <rect y="480" width="1280" height="240" fill="url(#floor)"/>
  <rect y="480" width="1280" height="8" fill="url(#hazard)"/>
  <path d="M90 215v247M310 215v247M530 215v247M750 215v247M970 215v247M1190 215v247" stroke="#141b27" stroke-width="8"/>
  <path d="M90 492v110M310 492v110M530 492v110M750 492v110M970 492v110M1190 492v110" stroke="#222b3b" stroke-width="2" stroke-dasharray="12 10"/>
</g>

<path id="shell" d="M-99-17v-19q0-10 12-12l36-6 24-25q4-4 11-4h48q7 0 11 5l21 23 27 3q8 1 8 9v26z"/>
<g id="sedan">
  <use href="#shell"/><use href="#shell" fill="url(#sheen)"/>
  <path d="M-41-55-23-74q2-3 7-3H4v22zM10-55v-22h20q5 0 8 4l15 18z" fill="#0b1019"/>
  <path d="M7-53v33M-44-52v20M56-52v14M-6-47h8M42-47h8" fill="none" stroke="#0b1019" stroke-opacity=".6" stroke-width="2"/>
  <path d="M-99-41h10v7h-10z" fill="#aab3bd" opacity=".6"/><path d="M93-46h6v9h-6z" fill="#7a2f35"/>
  <path d="M-62-16h0M62-16h0" stroke="#05070b" stroke-width="34" stroke-linecap="round"/>
  <path d="M-62-16h0M62-16h0" stroke="#3c4554" stroke-width="15" stroke-linecap="round"/>
</g>

<path id="plinth" d="M-25 12v-12l8-13h34l8 13v12z" fill="#10151e" stroke="#2d3646" stroke-width="2"/>
<marker id="joint" markerUnits="userSpaceOnUse" overflow="visible">
  <circle r="8.5" fill="#121720"/><circle r="3" fill="#7d8798"/>
</marker>
<g id="head">
  <path d="M12-3h11l8 3-8 3H12z" fill="#aab3bd"/>
  <rect x="-9" y="-12" width="25" height="24" rx="7" stroke="#05070b" stroke-width="3"/>
  <circle cx="5" r="6.5" fill="#0b1019"/>
</g>
<marker id="dead-head" markerUnits="userSpaceOnUse" orient="auto" overflow="visible">
  <use href="#head" fill="#414957"/><path d="M2-3 8 3M2 3 8-3" stroke="#ff5252" stroke-width="2"/>
</marker>
<marker id="head0" markerUnits="userSpaceOnUse" orient="auto" overflow="visible">
  <circle cx="5" r="44" fill="url(#glow0)"/><use href="#head" fill="#ffb13b"/><circle cx="6" r="3.5" fill="#fff6df"/>
</marker>
<marker id="head1" markerUnits="userSpaceOnUse" orient="auto" overflow="visible">
  <circle cx="5" r="44" fill="url(#glow1)"/><use href="#head" fill="#5b9dff"/><circle cx="6" r="3.5" fill="#eaf3ff"/>
</marker>

<circle id="fault" r="85" fill="url(#fault-glow)"/>
<g id="debt">
  <circle r="13" fill="#f1f4fa" stroke="#05070b" stroke-width="2"/>
  <path d="M-3-6 4 0-3 6" fill="none" stroke="#10151e" stroke-width="3.5" stroke-linecap="round" stroke-linejoin="round"/>
</g>
</defs>
</svg>
