// The route and the wagon that the tests of run plans share.
import ./figures { Band, LimitKg, Name, Section, SpeedKmh, Wagon }

// Each band is a limit on an axle, and the speed that it holds up to.
pub fn section(name: Name, max_kg_per_metre: LimitKg, bands: [(LimitKg, SpeedKmh)]) -> Section {
  Section {
    name,
    bands: bands.map(((max_axle_kg, up_to_kmh)) => Band { up_to_kmh, max_axle_kg }),
    max_kg_per_metre,
  }
}

pub const yard = section("Yard", 8_000, [(22_500, 40)])
pub const plain = section("Plain", 8_000, [(22_500, 120)])
pub const bridge = section("Bridge", 6_400, [(22_500, 40), (21_000, 80), (18_000, 120)])
pub const bank = section("Bank", 8_000, [(22_500, 60), (20_000, 90)])
pub const sections: List<Section> = [yard, plain, bridge, bank]

pub const hopper = Wagon { tare_kg: 22_000, axles: 4, length_mm: 14_040 }
