// Truckloads, and the cleanings that fill them.
import ./units { LayerMm, Liters }

// The layers are measured before pumping, and `liters` is what was pumped out.
pub data Cleaning { load: Text, grease_mm: LayerMm, solids_mm: LayerMm, liters: Liters }

// `declared_liters` is the total of the load's cleanings.
pub data Load { hauler: Text, recorded_at: Moment, declared_liters: Size }
