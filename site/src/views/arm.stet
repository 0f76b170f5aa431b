import ../picture/motion { Pose }

const link_length = 80.0
const blade_length = 54.0

// A frog-leg arm, which has an elbow on each side of the line from its shoulder to its wrist.
pub view Arm(pose: Pose) {
  wrist = pose.reach - blade_length
  along = wrist / 2.0
  across = (link_length * link_length - along * along).sqrt()

  <g class="arm" transform="rotate({pose.angle})">
    <path class="links" d="M0 0 {along} {across} {wrist} 0 {along} {-across}z"/>
    <path
      class="blade"
      transform="translate({wrist})"
      d="M0-9h20l14-13h44v8H44q-9 14 0 28h34v8H34L20 9H0z"
    />
    <circle class="joint" r="19"/>
    <circle class="joint" cx={along} cy={across} r="8"/>
    <circle class="joint" cx={along} cy={-across} r="8"/>
    <circle class="joint" cx={wrist} r="9"/>
  </g>
}
