// What's marked out in the lane, on the stage and in the maker's sketch.
import ./lane { Lane }
import ./layout { half_column, half_length, rope_y, x_of }

// Shows where the pyramid has to stand.
pub view PyramidOutline(lane: Lane) {
  (x, half) = (x_of(lane, lane.pot), lane.tier_count() * half_column)

  <path class="outline" d="M{x - half} 0 v-100 L{x} {rope_y(lane) + 50} L{x + half} -70 V0"/>
}

// A mat for each foothold on the ground, and a striped post at each end of the lane.
pub view LaneMarks(lane: Lane) {
  for spot in lane.ground() key spot.column {
    <ellipse class="foothold" cx={x_of(lane, spot)} rx="32" ry="8"/>
  }
  for side in [-1, 1] {
    <g class="lane-end" transform="translate({side * (half_length(lane) - 8)} 8)">
      <rect x="-7" y="-84" width="14" height="84" rx="3"/>
      <path d="M0 -12 V-80"/>
    </g>
  }
}
