// The folds, one above another.
import ../rules/fold { Fold, Role }
import ../rules/split { Split, times_of }
import ../rules/strips { Patch, strips_of }
import ../rules/wording { rows }
import ../study

pub view FoldChart(folds: [Fold], split: Split) {
  live strips = strips_of(folds, split)
  live times = split.facts.forecast.map(forecast => times_of(:train, split.fates, forecast))

  <figure class="fold-chart">
    for at, strip in @strips key at {
      <span class="name" aria-hidden="true">"Fold {at + 1}"</span>
      <Strip patches={strip} label="What fold {at + 1} fits and validates"/>
    }
    <figcaption>
      <p class="axis">
        if study.answers.forecast_timing() is some(timing)
            and (@times?.min(), @times?.max()) is (some(first), some(last)) {
          <span>{timing.show(first)}</span>
          <span>{timing.show(last)}</span>
        } else {
          "The {rows(split.count(:train))} of training, in the order that they’re validated"
        }
      </p>
      <p class="legend">
        for role in Role.all {
          if role is not :unused or @times is not none { <FoldRole role={role}/> }
        }
      </p>
    </figcaption>
  </figure>
}

view Strip(patches: [Patch], label: Str) {
  <svg class="strip" viewBox="0 0 1 1" preserveAspectRatio="none" role="img" aria-label={label}>
    for at, it in patches key at {
      <rect class="role-{it.role.name}" x={it.left} y={it.top} width={it.width} height={it.height}/>
    }
  </svg>
}

pub view FoldRole(role: Role) {
  <span class="role"><span class="swatch role-{role.name}"></span>{role.name}</span>
}
