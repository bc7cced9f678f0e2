// What each upgrade is shown of a device, and what it can ask for.
import ../requirements { CountryCode, Requirements }
import ../stock { Batch }

pub data Snapshot { latest: Requirements, released: Requirements, batches: List<Batch> }

// A repair raises the device's version, so that a review from before the upgrade goes stale. It
// also saves `once_usable`, the ids of the stock that has to stay on each country's list.
pub data Repair { is_needed: Bool = false, once_usable: Map<CountryCode, Set<Text>> = Map() }
