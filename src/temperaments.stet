// What sort of people run a delegation. It's dealt in secret at the start of a season.
import ./countries { country_count }

// conscience: what keeping its word is worth to it, even when nobody can punish it
// prudence:   what a good name is worth to it for each year to come
// ambition:   how much it fears a close competitor
pub table Temperament | conscience: Int | prudence: Int | ambition: Int {
  loyal               | 260             | 60            | 1
  shrewd              | 50              | 70            | 2
  sly                 | 0               | 25            | 3
}

pub const temperament_deck: [Temperament; country_count] = [
  :loyal,
  :loyal,
  :shrewd,
  :shrewd,
  :shrewd,
  :sly,
  :sly,
  :sly,
]
