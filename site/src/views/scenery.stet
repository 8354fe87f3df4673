// The forest behind the picture, which brightens as the sun comes up.
import ./foliage

// These are grown once, as the page loads. As constants, they'd add their long paths to the
// download.
live faint_stars = foliage.stars(1, 150)
live bright_stars = foliage.stars(2, 24)
live far_trees = foliage.canopy(3, 510.0, 17.0)
live middle_trees = foliage.canopy(8, 590.0, 29.0)
live near_trees = foliage.canopy(5, 680.0, 46.0)
live ferns = foliage.undergrowth(6)

// `daylight` runs from 0 at daybreak to 1 at sunrise.
pub view Scenery(daylight: F64) {
  <div class="scenery" aria-hidden="true">
    <div class="morning-sky" style.opacity={daylight}></div>
    <svg viewBox="0 0 1600 900" preserveAspectRatio="xMidYMax slice">
      <radialGradient id="sunlight">
        <stop offset="0.085" stop-color="#fff0c2"/>
        <stop offset="0.095" stop-color="#ffc27a" stop-opacity="0.6"/>
        <stop offset="0.35" stop-color="#ff9560" stop-opacity="0.22"/>
        <stop offset="1" stop-color="#ff7a66" stop-opacity="0"/>
      </radialGradient>
      <linearGradient id="mist" x2="0" y2="1">
        <stop offset="0" stop-color="#d9a3a3" stop-opacity="0"/>
        <stop offset="1" stop-color="#d9a3a3" stop-opacity="0.3"/>
      </linearGradient>
      <g class="stars" opacity={max(0.7 - daylight, 0.0)}>
        <path stroke-width="1.3" d={@faint_stars}/>
        <path stroke-width="2.4" d={@bright_stars}/>
      </g>
      <circle class="sun" cx="960" cy={600.0 - 150.0 * daylight} r="520" fill="url(#sunlight)"/>
      <path fill="#2a2c4e" d={@far_trees}/>
      <Mist top={490} daylight={daylight}/>
      <path fill="#172338" d={@middle_trees}/>
      <Mist top={590} daylight={daylight}/>
      <path fill="#0c1823" d={@near_trees}/>
      <path class="nearest" d={@ferns}/>
    </svg>
    <div class="shadow"></div>
  </div>
}

view Mist(top: Int, daylight: F64) {
  <rect y={top} width="1600" height="170" fill="url(#mist)" opacity={0.35 + 0.65 * daylight}/>
}
