// Every mountain gets a name, so that it feels like a place.
import ./rules/mountain { Seed }

const starts: List<Text> = [
  "Larch", "Raven", "Marmot", "Gentian", "Ibex", "Thistle", "Ember", "Winter", "Cloud", "Juniper",
  "Falcon", "Thunder", "Candle",
]

const ends: List<Text> = [" Pike", "horn", " Fell", "spitz", " Crag", "berg", " Tor"]

// The lists' sizes share no factor, so every pairing turns up.
pub fn of_mountain(seed: Seed) -> Text { starts[seed % starts.size] + ends[seed % ends.size] }

expect of_mountain(1) == "Ravenhorn"
