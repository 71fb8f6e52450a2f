// The shadow on the ground under anything that stands on the green.

// It reaches `width` to each side, and `depth` above and below `y`.
pub view Shadow(y: Int, width: Int, depth: Int = 6) {
  <ellipse cy={y} rx={width} ry={depth} fill="#0002" stroke="none"/>
}
