// The office in example/, which README.md uses too.
import ../main { with_files }

pub const households: [u8] = embed "../../example/households.csv"
pub const weather: [u8] = embed "../../example/weather.csv"
pub const slips: [u8] = embed "../../example/slips.csv"
pub const absences: [u8] = embed "../../example/absences.csv"

// What `review example --on 2027-01-11` prints.
pub const expected_review: [u8] = embed "../../test/review.out"

pub fn with_example(scene: fn()) {
  with_files(
    [
      ("example/households.csv", households),
      ("example/weather.csv", weather),
      ("example/slips.csv", slips),
      ("example/absences.csv", absences),
    ],
    scene,
  )
}
