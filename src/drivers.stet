// Chooses the drivers who get a timetable on a stretch.
import ./curbs { Posting }

pub type Driver =
  | anyone               // No permit counts on the stretch.
  | without(List<Text>)  // has none of the permits that count there
  | holding(List<Text>)  // has all of these permits
  | holding_alone(Text)  // has just this one, where several count

pub fn Driver.permits(self) -> List<Text> {
  match self {
    :anyone | :without(_) => []
    :holding(permits) => permits
    :holding_alone(permit) => [permit]
  }
}

// If no permits were `asked` about, there's a driver without one, and a driver for each permit that
// counts on the stretch.
pub fn drivers_for(posting: Posting, asked: [Text]) -> List<Driver> {
  if not asked.is_empty() { return [:holding(asked)] }
  zones = posting.zones
  if zones.is_empty() { return [:anyone] }

  var drivers: List<Driver> = [:without(zones)]
  for zone in zones {
    drivers.push(if zones.size > 1 { :holding_alone(zone) } else { :holding([zone]) })
  }

  drivers
}
