// Three made-up tables, each of which leaks in its own way if it's split at random.
import random { Rng }
import time { Date }

pub table Example | title: Str     | lesson: Str {
  skin            | "Skin photos"  | "Each patient was photographed several times, so every photo has near twins."
  rivers          | "River levels" | "A forecast, where tomorrow looks too much like today."
  birds           | "Bird songs"   | "Recorders that moved between woods chain nearly every row together."
}

// What someone who's trying the example needs to know to answer its questions.
pub fn Example.story(self) -> Str {
  match self {
    :skin => "The model will diagnose new patients, at these same twelve clinics."
    :rivers => "The model will forecast the level a week ahead, at these same six stations."
    :birds => "The model will name the species in woods that it hasn’t heard, from new recorders."
  }
}

pub fn Example.text(self) -> Text {
  var rng = random.new(7)
  lines = match self {
    :skin => skin_photos(edit rng)
    :rivers => river_levels(edit rng)
    :birds => bird_songs(edit rng)
  }

  lines.join("\n")
}

fn date_after(days: Int) -> Date {
  Date { year: 2026, month: 3, day: 1 }.plus_days(days) else panic("the examples span a few months")
}

fn near(center: F64, spread: F64, edit rng: Rng) -> F64 { center + spread * rng.normal() }

const clinics: List<Str> = [
  "Aberdeen", "Bristol", "Cardiff", "Derby", "Exeter", "Glasgow",
  "Hull", "Leeds", "Norwich", "Oxford", "Swansea", "York",
]

fn skin_photos(edit rng: Rng) -> List<Text> {
  var rows = List<Text>()
  for patient in 0..66 {
    clinic = clinics[rng.below(clinics.size)]
    is_ill = rng.chance(0.4)
    shift = if is_ill { 0.5 } else { 0.0 }
    age = rng.between(24, 84)
    (width, asymmetry) = (near(7.0 + shift, 1.7, edit rng), near(4.5 + shift, 1.3, edit rng))
    for _ in 0..rng.between(2, 6) {
      name: Text = if rng.chance(0.015) { "" } else { "P{(patient + 1).zero_pad(2)}" }
      measures =
        "{near(width, 0.25, edit rng).to_fixed(2)},{near(asymmetry, 0.25, edit rng).to_fixed(2)}"
      rows.push("{name},{clinic},{age},{measures},{if is_ill { "melanoma" } else { "benign" }}")
    }
  }

  // A few photos were uploaded twice.
  rows.append(rng.sample(rows, 3))
  rng.shuffle(edit rows)
  var lines: List<Text> = ["photo,patient,clinic,age,width_mm,asymmetry,diagnosis"]
  for at, row in rows { lines.push("IMG_{1001 + at}.jpg,{row}") }
  lines
}

const stations: List<Str> = ["Ashford", "Bewdley", "Colwick", "Durham", "Evesham", "Fordwich"]

fn river_levels(edit rng: Rng) -> List<Text> {
  var lines: List<Text> = ["date,station,water_temp_c,level_m"]
  var levels = stations.map(_ => 2.0), temperatures = stations.map(_ => 9.0)
  for day in 0..75 {
    for at, station in stations {
      // Each reading drifts a little from the day before.
      temperatures[at] = near(temperatures[at] + 0.05, 0.2, edit rng)
      levels[at] = near(2.0 + 0.95 * (levels[at] - 2.0), 0.1, edit rng)
      lines.push(
        "{date_after(day)},{station},{temperatures[at].to_fixed(1)},{levels[at].to_fixed(2)}"
      )
    }
  }

  lines
}

const woods: List<Str> = [
  "Alder Carr", "Beech Hanger", "Cold Copse", "Deer Leap", "Elm Bottom",
  "Fox Covert", "Gorse Bank", "Hazel Dell", "Ivy Gill", "Juniper Top",
]

const species: List<Str> = ["wren", "robin", "blackcap"]

fn bird_songs(edit rng: Rng) -> List<Text> {
  var lines: List<Text> = ["clip,site,recorder,pitch_khz,seconds,hum_db,species"]
  for at, wood in woods {
    is_last = at == woods.size - 1
    hum = near(38.0, 6.0, edit rng)
    dialects = species.map(_ => (near(5.0, 0.7, edit rng), near(3.5, 0.8, edit rng)))
    for _ in 0..if is_last { 14 } else { rng.between(22, 34) } {
      // Each wood but the last passed a recorder on to the next.
      recorder = if is_last { 11 } else { at + 1 + rng.below(2) }
      bird = rng.below(species.size)
      pitch = near(dialects[bird].0 + 0.5 * F64(bird), 0.15, edit rng).to_fixed(2)
      seconds = near(dialects[bird].1, 0.2, edit rng).to_fixed(2)
      sound = "{pitch},{seconds},{near(hum, 0.5, edit rng).to_fixed(1)}"
      lines.push("clip_{lines.size.zero_pad(3)}.wav,{wood},R{recorder},{sound},{species[bird]}")
    }
  }

  lines
}
