// The strains that a trailer may add at a gauge, in microstrain.

pub type LowLimit = F64 where -1e6 <= it <= -1.0, "must be from -1,000,000 to -1"
pub type HighLimit = F64 where 1.0 <= it <= 1e6, "must be from 1 to 1,000,000"

pub data Limits { low: LowLimit, high: HighLimit }
