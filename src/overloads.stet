// Raises a trailer's strains by its overload. They're found for the declared loads and raised
// afterward, so that rounding can't make two positions tie, and move the one that's reported.
import ./lines { Direction, Line }
import ./sliding { Envelope, Peak, is_envelope, is_peak }
import ./statics
import ./vehicles { Overload, Vehicle }

// Multiplying before dividing takes 100 to exactly 110, which a factor of 1.1 doesn't. But it can
// change a float's last digit, so it isn't done if there's no overload.
pub fn raise(strain: F64, overload: Overload) -> F64 {
  claim identical(result, statics.raised(strain, overload))

  if overload == 0 { return strain }
  strain * F64(1000 + overload.units) / 1000.0
}

pub fn raise_peak(peak: Peak, overload: Overload) -> Peak {
  Peak { ..peak, strain: raise(peak.strain, overload) }
}

pub proof fn peak_stays_the_peak(peak: Peak, line: Line, trailer: Vehicle, overload: Overload) {
  require is_peak(peak, line, trailer, 0)
  claim is_peak(raise_peak(peak, overload), line, trailer, overload)

  prove every direction: Direction {
    every travel_mm: Int {
      statics.raised(statics.strain(line, trailer, direction, travel_mm), overload).abs()
        <= statics.raised(peak.strain, overload).abs()
    }
  } by {
    statics.raising_keeps_order(
      statics.strain(line, trailer, direction, travel_mm),
      peak.strain,
      overload,
    )
  }
}

pub fn raise_envelope(envelope: Envelope, overload: Overload) -> Envelope {
  Envelope {
    least: raise_peak(envelope.least, overload),
    greatest: raise_peak(envelope.greatest, overload),
  }
}

pub proof fn envelope_stays_the_envelope(
  envelope: Envelope,
  line: Line,
  trailer: Vehicle,
  overload: Overload,
) {
  require is_envelope(envelope, line, trailer, 0)
  claim is_envelope(raise_envelope(envelope, overload), line, trailer, overload)

  prove every direction: Direction {
    every travel_mm: Int {
      statics.raised(envelope.least.strain, overload)
        <= statics.raised(statics.strain(line, trailer, direction, travel_mm), overload)
        <= statics.raised(envelope.greatest.strain, overload)
    }
  } by {
    spec strain = statics.strain(line, trailer, direction, travel_mm)
    statics.raising_keeps_order(envelope.least.strain, strain, overload)
    statics.raising_keeps_order(strain, envelope.greatest.strain, overload)
  }
}
