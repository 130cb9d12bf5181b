// The sections and wagons that all the tests share.
import ./figures { Band, LimitKg, Name, Section, SpeedKmh, TareKg, Wagon }

// Each band is a limit on an axle, and the speed that it holds up to.
pub fn section(name: Name, metre_kg: LimitKg, bands: [(LimitKg, SpeedKmh)]) -> Section {
  Section {
    name,
    bands: bands.map(((max_axle_kg, up_to_kmh)) => Band { up_to_kmh, max_axle_kg }),
    max_kg_per_metre: metre_kg,
  }
}

// It allows `axle_kg` at up to 120 km/h.
pub fn one_band(name: Name, axle_kg: LimitKg, metre_kg: LimitKg = 8_000) -> Section {
  section(name, metre_kg, [(axle_kg, 120)])
}

// It allows `axle_kg` at up to 120 km/h, and 2,000 kg more at up to 80.
pub fn two_bands(name: Name, axle_kg: LimitKg = 20_000, metre_kg: LimitKg = 8_000) -> Section {
  section(name, metre_kg, [(axle_kg, 120), (axle_kg + 2_000, 80)])
}

pub const yard = section("Yard", 8_000, [(22_500, 40)])
pub const plain = section("Plain", 8_000, [(22_500, 120)])
pub const bridge = section("Bridge", 6_400, [(22_500, 40), (21_000, 80), (18_000, 120)])
pub const bank = section("Bank", 8_000, [(22_500, 60), (20_000, 90)])

// A route on which a train has to slow, both for the track and for its load.
pub const valley: List<Section> = [yard, plain, bridge, bank]

pub fn four_axle_wagon(tare_kg: TareKg) -> Wagon { Wagon { tare_kg, axles: 4, length_mm: 14_040 } }

pub const hopper = four_axle_wagon(22_000)
pub const boxcar = four_axle_wagon(21_700)
