// A shaft of light for each solo, in an SVG that has time across and pitch up.
import ../rules/pitch { pitch_count }
import ../rules/solo { Solo }

pub view SoloMarks(solos: [Solo]) {
  for solo in solos key solo.start {
    if solo.length() > 0 {
      <rect
        class="solo"
        class.counted={solo.counts()}
        x={solo.start}
        width={solo.length()}
        height={pitch_count}
      />
    }
  }
}
