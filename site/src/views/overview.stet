// The picture and its caption. It's one view before and after the split, so that the dots can move.
import ../rules/advice { Advice, facts_of }
import ../rules/audit { overlap, random_fates }
import ../rules/census { Census, find_giant, take_census }
import ../rules/dataset { Dataset }
import ../rules/layout { Tray, tray_of }
import ../rules/split { Fate, Split }
import ../rules/timeline { Timeline }
import ../rules/wording { percent, rows }
import ../study
import ./picture { Picture }
import ./time_chart { TimeChart }

pub view Overview(dataset: Dataset, advice: Advice?) {
  var wants_random = false

  live facts = if advice is some(given) {
    given.split.facts
  } else {
    facts_of(dataset, study.answers)
  }

  live row_groups = @facts.groups
  live counted = take_census(@row_groups)
  live headline = "{rows(@counted.row_count)} in {wording.groups(@counted.group_count)}"
  live shuffled: List<Fate>? = if @wants_random { advice.map(random_fates) } else { none }
  live shows_advice = advice is not none and @shuffled is none
  live unsplit = List.filled(dataset.row_count(), Tray.unsplit)
  live sides = advice?.split.fates.map(tray_of) else @unsplit
  live charted = if advice is some(it) and it.split.facts.forecast is some(forecast) {
    Timeline.of(it.split.fates, forecast)
  } else {
    none
  }

  <section class="overview sheet stack" class.pickable={@shows_advice}>
    if advice is some(given) {
      <header>
        if @shuffled is some(fates) {
          <Tears row_groups={@row_groups} fates={fates}/>
        } else {
          <Totals split={given.split}/>
        }
        if @counted.largest > 1 or @wants_random {
          <div class="segmented" role="group" aria-label="Split to draw">
            <button aria-pressed={not @wants_random} on.click={@wants_random = false}>
              "This split"
            </button>
            <button aria-pressed={@wants_random} on.click={@wants_random = true}>
              "A random split"
            </button>
          </div>
        }
      </header>
    } else {
      <GroupsSoFar counted={@counted} giant={find_giant(@facts)} headline={@headline}/>
    }
    <Picture
      groups={@row_groups}
      trays={if @shuffled is none { @sides } else { @unsplit }}
      colors={@shuffled?.map(tray_of) else @sides}
      label={@headline}
      on.pick={if @shows_advice { study.inspect(value) }}
    />
    if @shows_advice {
      <small class="muted">"Pick a dot to see its row, and what links it to others."</small>
    }
    if @shows_advice
        and @charted is some(found)
        and study.answers.forecast_timing() is some(timing) {
      <TimeChart timeline={found} timing={timing}/>
    }
  </section>
}

view Tears(row_groups: [Size], fates: [Fate]) {
  leaked = overlap(fates, row_groups.map(group => some(group)))

  <hgroup class="tears">
    <p>"A red ring is a group that’s torn in two"</p>
    <h2>
      "{leaked.with_commas()} of {fates.count(fate => fate is :test).with_commas()} test rows would have a relative in training"
    </h2>
  </hgroup>
}

// `counted` is a census of the whole table, and `giant` of its usable rows.
view GroupsSoFar(counted: Census, giant: Census?, headline: Str) {
  <hgroup>
    if counted.largest == 1 {
      <h2>"{rows(counted.row_count)}, none of them linked"</h2>
      <p>"Each dot is a row. Your answers will draw the related ones together."</p>
    } else {
      <h2>{headline}</h2>
      <p class.warning={giant is not none}>
        "The largest has {rows(counted.largest)}, or {percent(counted.largest, counted.row_count)} of the table. A group is never parted."
        if giant is some(usable) and usable.row_count < counted.row_count {
          " One holds {percent(usable.largest, usable.row_count)} of the usable rows."
        }
      </p>
    }
  </hgroup>
}

view Totals(split: Split) {
  <dl class="totals">
    <Total
      tray={:train}
      title="Training"
      count={split.count(:train)}
      group_count={split.group_count(:train)}
    />
    <Total
      tray={:test}
      title="Test"
      count={split.count(:test)}
      group_count={split.group_count(:test)}
    />
    <Total tray={:dropped} title="Dropped" count={split.dropped_count()} group_count={none}/>
  </dl>
}

view Total(tray: Tray, title: Str, count: Size, group_count: Size?) {
  <div>
    <dt><span class="swatch {tray.name}"></span>{title}</dt>
    <dd>
      <strong>{rows(count)}</strong>
      if group_count is some(held) and held < count { <small>" in {wording.groups(held)}"</small> }
    </dd>
  </div>
}
