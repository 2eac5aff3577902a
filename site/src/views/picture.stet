// The picture of the rows, which gather into groups as she answers and then part into sides.
import ../rules/layout { Cluster, Tray, lay_out, most_dots }

// `trays` says where each row is drawn, and `colors` which side's color it has.
pub view Picture(groups: [Size], trays: [Tray], colors: [Tray], label: Str, on.pick: Size) {
  live drawn = lay_out(groups, trays)

  <svg class="picture" viewBox="0 0 {layout.width} {layout.height}" role="img" aria-label={label}>
    for box in @drawn.trays {
      <rect
        class="tray {box.tray.name}"
        x={box.left}
        width={box.width}
        height={layout.height}
        rx="10"
      />
    }
    for cluster in @drawn.clusters key (cluster.tray, cluster.group, cluster.rows.size) {
      if cluster.rows.size > 1 {
        <circle
          class="halo {cluster.tray.name}"
          class.torn={is_torn(cluster, colors)}
          cx={cluster.x}
          cy={cluster.y}
          r={cluster.radius}
        />
      }
    }
    for dot in @drawn.dots {
      // The list of rows opens the same dialog, for someone who has no pointer.
      <circle
        role="presentation"
        class="dot {colors[dot.row].name}"
        r={0.36 * @drawn.pitch}
        style.translate="{dot.x}px {dot.y}px"
        style.transition-delay="{dot.row * 250 / groups.size}ms"
        on.click={on.pick(dot.row)}
      >
        <title>"Row {dot.row + 1}"</title>
      </circle>
    }
  </svg>
  if groups.size > most_dots {
    <small class="muted">
      "This draws a random sample of {most_dots} of the {groups.size.with_commas()} rows."
    </small>
  }
}

fn is_torn(cluster: Cluster, colors: [Tray]) -> Bool {
  cluster.rows.any(row => colors[row] is :train) and cluster.rows.any(row => colors[row] is :test)
}
