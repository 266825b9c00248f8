// A driver's report of something at a spot.
import ./hazard { Hazard }
import ./road { Spot }

pub data Notice {
  spot: Spot,
  hazard: Hazard,
  reporter: Text,
  reported_at: Moment,  // When the reporter was there, which may be hours before they had signal.
}
