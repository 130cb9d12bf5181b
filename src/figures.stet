// The figures that describe track and wagons. Their ranges are far beyond any real railway's.
import json { Json }

pub type Name = Text
  where it.char_count() <= 100 and not it.is_blank(), "must have 1 to 100 characters"

pub type SpeedKmh = Int where 1 <= it <= 1_000
pub type LimitKg = Int where 0 <= it <= 1_000_000_000
pub type TareKg = Int where 1 <= it <= 1_000_000_000
pub type LoadKg = Int where 0 <= it <= 1_000_000_000
pub type StepKg = Int where 1 <= it <= 1_000_000_000
pub type Axles = Int where 1 <= it <= 1_000
pub type LengthMm = Int where 1 <= it <= 1_000_000

// An empty wagon. Its length is over the buffers.
pub data Wagon is Json { tare_kg: TareKg, axles: Axles, length_mm: LengthMm }

// A train as it's planned: its wagons' figures, one wagon's load, and its top speed.
pub data Train { wagon: Wagon, load_kg: LoadKg, top_kmh: SpeedKmh }

// A speed band, which includes its top speed.
pub data Band is Json { up_to_kmh: SpeedKmh, max_axle_kg: LimitKg }

// The bands may be in any order.
pub type Bands = List<Band>
  where 1 <= it.size <= 20 and loosen_at_lower_speeds(it),
    "must be 1 to 20 bands, with one limit for each speed and no lower limit at a lower speed"

fn loosen_at_lower_speeds(bands: [Band]) -> Bool {
  bands.all(slow => {
    bands.all(fast => slow.up_to_kmh > fast.up_to_kmh or slow.max_axle_kg >= fast.max_axle_kg)
  })
}

pub data Section is Json { name: Name, bands: Bands, max_kg_per_metre: LimitKg }

// Returns the limit of the slowest band that covers this speed, or none if no band does.
pub fn Section.axle_limit(self, speed: SpeedKmh) -> LimitKg? {
  @bands.filter(band => speed <= band.up_to_kmh).min_by(band => band.up_to_kmh)?.max_axle_kg
}

// A route's sections, in order.
pub type Sections = List<Section>
  where 1 <= it.size <= 1_000 and has_distinct_names(it),
    "must be 1 to 1,000 sections, each with a name of its own"

fn has_distinct_names(sections: [Section]) -> Bool {
  Set.of(sections.map(section => section.name)).size == sections.size
}
