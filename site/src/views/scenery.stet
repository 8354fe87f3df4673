// The forest behind the picture, which brightens as the sun comes up.
import ./foliage

// `daylight` runs from 0 at daybreak to 1 at sunrise.
pub view Scenery(daylight: F64) {
  <div class="scenery" aria-hidden="true">
    <div class="morning-sky" style.opacity={daylight}></div>
    <svg viewBox="0 0 1600 900" preserveAspectRatio="xMidYMax slice">
      <radialGradient id="sunlight">
        <stop offset="0.085" stop-color="#fff0c2"/>
        <stop offset="0.095" stop-color="#ffc27a" stop-opacity="0.6"/>
        <stop offset="0.35" stop-color="#ff9560" stop-opacity="0.22"/>
        <stop offset="1" stop-color="#ff7a66" stop-opacity="0"/>
      </radialGradient>
      <linearGradient id="mist" x2="0" y2="1">
        <stop offset="0" stop-color="#d9a3a3" stop-opacity="0"/>
        <stop offset="1" stop-color="#d9a3a3" stop-opacity="0.3"/>
      </linearGradient>
      <g class="stars" opacity={max(0.7 - daylight, 0.0)}>
        <path stroke-width="1.3" d={foliage.stars(1, 150)}/>
        <path stroke-width="2.4" d={foliage.stars(2, 24)}/>
      </g>
      <circle class="sun" cx="720" cy={600.0 - 150.0 * daylight} r="520" fill="url(#sunlight)"/>
      <path fill="#2a2c4e" d={foliage.canopy(3, 510.0, 17.0)}/>
      <Mist top={490} daylight={daylight}/>
      <path fill="#172338" d={foliage.canopy(8, 590.0, 29.0)}/>
      <Mist top={590} daylight={daylight}/>
      <path fill="#0c1823" d={foliage.canopy(5, 680.0, 46.0)}/>
      <path class="nearest" d={foliage.undergrowth(6)}/>
    </svg>
    <div class="shadow"></div>
  </div>
}

view Mist(top: Int, daylight: F64) {
  <rect y={top} width="1600" height="170" fill="url(#mist)" opacity={0.35 + 0.65 * daylight}/>
}
