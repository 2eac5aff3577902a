// The first screen's drawing: the same six patients, split at random and then by patient.
import math { tau }

const patients = 6
const photos_each = 4

// The photos that a shuffle happened to put in the test.
const shuffled_into_test: List<Int> = [1, 6, 7, 8, 15, 17, 21, 22]

pub view Lesson() {
  <div class="lesson sheet">
    <Panel
      title="Split at random"
      moral="Every test photo has a near twin in training."
      is_shuffled={true}
    />
    <Panel
      title="Split by patient"
      moral="The test is made of strangers, as real use will be."
      is_shuffled={false}
    />
    <small class="muted">
      <span class="swatch train"></span>"Training"
      <span class="swatch test"></span>"Test"
      <span class="swatch ring"></span>"One patient"
    </small>
  </div>
}

view Panel(title: Str, moral: Str, is_shuffled: Bool) {
  <figure>
    <svg viewBox="0 0 360 58" aria-hidden="true">
      for patient in 0..patients {
        center = 29.0 + 60.4 * F64(patient)

        <circle class="halo" class.torn={is_shuffled} cx={center} cy="29" r="27"/>
        for photo in 0..photos_each {
          is_tested = if is_shuffled {
            shuffled_into_test.has(patient * photos_each + photo)
          } else {
            patient >= 4
          }
          angle = tau * F64(photo) / F64(photos_each) + F64(patient)

          <circle
            class={if is_tested { "test" } else { "train" }}
            cx={center + 13.0 * angle.cos()}
            cy={29.0 + 13.0 * angle.sin()}
            r="7.5"
          />
        }
      }
    </svg>
    <figcaption><strong>"{title}."</strong> " {moral}"</figcaption>
  </figure>
}
