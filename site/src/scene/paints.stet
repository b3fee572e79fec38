// The gradients that the drawings share.

pub view Paints() {
  <defs>
    <linearGradient id="sky" x2="0" y2="1">
      <stop offset="0.1" stop-color="#171445"/>
      <stop offset="0.5" stop-color="#3f2467"/>
      <stop offset="0.8" stop-color="#853670"/>
      <stop offset="1" stop-color="#cf5f73"/>
    </linearGradient>
    <linearGradient id="lagoon" x2="0" y2="1">
      <stop offset="0" stop-color="#4b2a63"/>
      <stop offset="1" stop-color="#14183c"/>
    </linearGradient>
    <linearGradient id="tabletop" x2="0" y2="1">
      <stop offset="0" stop-color="#3b2847"/>
      <stop offset="1" stop-color="#1d152e"/>
    </linearGradient>
    <linearGradient id="skin" x2="0" y2="1">
      <stop offset="0.45" stop-color="#e0a47e"/>
      <stop offset="1" stop-color="#e0a47e" stop-opacity="0"/>
    </linearGradient>
    <radialGradient id="glass" cx="0.42" cy="0.38" r="0.62">
      <stop offset="0.55" stop-color="#fff" stop-opacity="0"/>
      <stop offset="1" stop-color="#fff" stop-opacity="0.38"/>
    </radialGradient>
    <Glow id="sunglow" color="#ff9b6a"/>
    <Glow id="chill" color="#8fe3ff"/>
    <Glow id="heat" color="#ff8a3c"/>
  </defs>
}

view Glow(id: Literal, color: Literal) {
  <radialGradient id={id}>
    <stop offset="0.2" stop-color={color} stop-opacity="0.7"/>
    <stop offset="1" stop-color={color} stop-opacity="0"/>
  </radialGradient>
}
