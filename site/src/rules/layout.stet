// Places a dot for each row, so that a group is a cluster and each side is a tray of clusters.
import math { tau }
import ./sampling { sample_positions }
import ./split { Fate }

pub const width = 760.0
pub const height = 330.0

// A larger table is drawn from a sample of its rows.
pub const most_dots = 600

const tray_gap = 12.0
const tray_padding = 10.0
const narrowest_tray = 70.0
const widest_pitch = 26.0
const golden_angle = 2.399963

// `unsplit` holds every row, before there's a split.
pub type Tray = unsplit | train | test | dropped

pub fn tray_of(fate: Fate) -> Tray {
  match fate {
    :train => :train
    :test => :test
    :dropped(_) => :dropped
  }
}

pub data Dot { key row: Size, x: F64, y: F64 }

pub data Cluster {
  group: Size,
  tray: Tray,
  rows: List<Size>,
  x: F64 = 0.0,
  y: F64 = 0.0,
  radius: F64 = 0.0,
}

pub data TrayBox { key tray: Tray, left: F64, width: F64 }

// `pitch` is about how far apart neighboring dots are.
pub data Layout { pitch: F64, trays: List<TrayBox>, clusters: List<Cluster>, dots: List<Dot> }

pub fn lay_out(groups: [Size], trays: [Tray]) -> Layout {
  clusters = gather(groups, trays)
  boxes = tray_boxes(clusters)
  var pitch = widest_pitch
  loop {
    if pack_all(clusters, boxes, pitch) is some(placed) {
      dots = placed.flat_map(cluster => dots_of(cluster, pitch)).sorted_by(dot => dot.row)
      return Layout { pitch, trays: boxes, clusters: placed, dots }
    }

    pitch *= 0.96
  }
}

// The rows to draw, by tray and group, with the largest clusters first.
fn gather(groups: [Size], trays: [Tray]) -> List<Cluster> {
  var found = Map<(Tray, Size), Cluster>()
  for row in sample_positions(groups.size, most_dots) {
    (tray, group) = (trays[row], groups[row])
    found.get_or_insert((tray, group), Cluster { group, tray, rows: [] }).rows.push(row)
  }

  found.values().sorted_by(cluster => -Int(cluster.rows.size))
}

// Each tray that has rows gets a least width, and then shares the rest by its number of rows.
fn tray_boxes(clusters: [Cluster]) -> List<TrayBox> {
  used = Tray.all.filter(tray => clusters.any(cluster => cluster.tray == tray))
  spare = width + tray_gap - F64(used.size) * (narrowest_tray + tray_gap)
  total = clusters.sum(cluster => cluster.rows.size)
  var boxes = List<TrayBox>(), left = 0.0
  for tray in used {
    rows = clusters.sum(cluster => if cluster.tray == tray { cluster.rows.size } else { 0 })
    box_width = narrowest_tray + spare * F64(rows) / F64(total)
    boxes.push(TrayBox { tray, left, width: box_width })
    left += box_width + tray_gap
  }

  boxes
}

fn pack_all(clusters: [Cluster], boxes: [TrayBox], pitch: F64) -> List<Cluster>? {
  var placed = List<Cluster>()
  for box in boxes {
    var own = clusters.filter(cluster => cluster.tray == box.tray)
    for edit cluster in own {
      cluster.radius = reach(cluster.rows.size, pitch) + 0.62 * pitch
    }

    if not pack(edit own, box, 0.16 * pitch) { return none }
    placed.append(own)
  }

  placed
}

// Sets clusters out like words in a centered paragraph. Returns false if they don't fit.
fn pack(edit clusters: List<Cluster>, box: TrayBox, spacing: F64) -> Bool {
  room = box.width - 2.0 * tray_padding
  var start: Size = 0, top = 0.0
  while start < clusters.size {
    var end = start, used = 0.0
    while end < clusters.size and used + 2.0 * clusters[end].radius <= room {
      clusters[end].x = used + clusters[end].radius
      used += 2.0 * clusters[end].radius + spacing
      end += 1
    }

    if end == start { return false }
    tallest = clusters[start].radius
    for at in start..end {
      clusters[at].x += box.left + (box.width - used + spacing) / 2.0
      clusters[at].y = top + tallest
    }

    top += 2.0 * tallest + spacing
    start = end
  }

  for edit cluster in clusters { cluster.y += (height - top + spacing) / 2.0 }
  top <= height - 2.0 * tray_padding
}

// A few dots make a ring, a few more a ring around a center, and the rest a sunflower's spiral.
const most_in_ring = 5
const most_around_center = 9

fn ring_radius(count: Int, pitch: F64) -> F64 { 0.45 * pitch / (tau / 2.0 / F64(count)).sin() }

// How far from its cluster's center a dot is, and in which direction.
fn place(at: Int, count: Int, pitch: F64) -> (F64, F64) {
  if count > most_around_center {
    return (0.54 * pitch * (F64(at) + 0.5).sqrt(), golden_angle * F64(at))
  }

  if count == 1 or (count > most_in_ring and at == 0) { return (0.0, 0.0) }
  if count <= most_in_ring {
    return (ring_radius(count, pitch), tau * F64(at) / F64(count))
  }

  (ring_radius(max(6, count - 1), pitch), tau * F64(at) / F64(count - 1))
}

// How far from a cluster's center its outermost dot is.
fn reach(count: Int, pitch: F64) -> F64 { place(count - 1, count, pitch).0 }

fn dots_of(cluster: Cluster, pitch: F64) -> List<Dot> {
  List.filled_by(cluster.rows.size, at => {
    (distance, angle) = place(at, cluster.rows.size, pitch)

    // Each cluster is turned differently, so that they don't look stamped out.
    turned = angle + F64(cluster.group)
    Dot {
      row: cluster.rows[at],
      x: cluster.x + distance * turned.cos(),
      y: cluster.y + distance * turned.sin(),
    }
  })
}
