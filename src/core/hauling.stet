// Truckloads, the haulers' records of what filled them, and the plant's receipts for them.
import ./units { LayerMm, Liters }

// How far a hauler's total may be from the plant's figure, as a share of the plant's.
const tolerance_percent = 5

// What a hauler says that one load took from one trap. The layers are measured before pumping, and
// `liters` is what was pumped out. buildup.stet merges a trap's records of one day into a cleaning.
pub data Record { load: Text, grease_mm: LayerMm, solids_mm: LayerMm, liters: Liters }

pub data Receipt { liters: Liters, by: Text, at: Moment }

// `declared_liters` is the total of the load's records.
pub data Load { hauler: Text, recorded_at: Moment, declared_liters: Size, receipt: Receipt? = none }

pub type Standing = awaiting_receipt | confirmed | disputed

pub fn Load.standing(self) -> Standing {
  claim (result == :awaiting_receipt) == (@receipt is none)
  claim (result == :confirmed)
    == (@receipt is some(receipt)
      and 95 * receipt.liters <= 100 * @declared_liters <= 105 * receipt.liters)

  // Grease that never reached the plant is never confirmed.
  claim if result == :confirmed and @declared_liters > 0 {
    @receipt is some(receipt) and receipt.liters > 0
  }

  receipt = @receipt else return :awaiting_receipt
  difference = (@declared_liters - receipt.liters).abs()
  if difference * 100 <= receipt.liters * tolerance_percent { :confirmed } else { :disputed }
}
