// A forecast's rows along time, with the gap between training and the test.
import ../rules/answers { Timing }
import ../rules/layout { Tray, width }
import ../rules/timeline { Timeline }

const height = 64.0
const margin = 12.0

pub view TimeChart(timeline: Timeline, timing: Timing) {
  plot_width = width - 2.0 * margin
  bar_width = (0.8 * timeline.spacing() * plot_width).clamp(1.5, 2.0 * margin)
  row_height = height / F64(timeline.bars.map(bar => bar.total()).max() else 1)
  gap_start = margin + plot_width * timeline.position(timeline.last_trained)
  gap_end = margin + plot_width * timeline.position(timeline.first_tested)

  <figure class="time-chart">
    <svg viewBox="0 -8 {width} {height + 8.0}" role="img" aria-label="Rows over time">
      for at, bar in timeline.bars key at {
        left = margin + plot_width * bar.position - bar_width / 2.0
        stack = [
          (Tray.train, bar.train, 0),
          (Tray.test, bar.test, bar.train),
          (Tray.dropped, bar.dropped, bar.train + bar.test),
        ]

        for (tray, count, below) in stack key tray {
          if count > 0 {
            <rect
              class="bar {tray.name}"
              x={left}
              y={height - F64(count + below) * row_height}
              width={bar_width}
              height={F64(count) * row_height}
            />
          }
        }
      }
      <path class="gap" d="M{gap_start} -2 v-4 H{gap_end} v4"/>
    </svg>
    <figcaption>
      <span>{timing.show(timeline.first)}</span>
      <span class="lead">
        "Training ends {timing.show(timeline.last_trained)}, and the test starts "
        <strong>"{timing.show_span(timeline.first_tested - timeline.last_trained)} later"</strong>
      </span>
      <span>{timing.show(timeline.last)}</span>
    </figcaption>
  </figure>
}
