// Learns whose laptop is whose, from the booked meetings in which each was connected.
import ./calendar { Booking }
import ./meetings { Meeting }
import ./rows { Name }

type Group = organizer(Text) | series(Text)

fn groups_of(booking: Booking) -> List<Group> {
  var groups = List<Group>()
  if booking.organizer is some(organizer) { groups.push(:organizer(organizer.key)) }
  if booking.series is some(series) { groups.push(:series(series)) }
  groups
}

// These count meetings, by the keys of the laptops' names.
pub type Sightings { total: Map<Text, Int> = Map(), by_group: Map<(Text, Group), Int> = Map() }

pub fn Sightings.new(meetings: [Meeting]) -> Sightings {
  var sightings = Sightings {}
  for meeting in meetings {
    booking = meeting.booking else continue
    for laptop in meeting.laptops {
      sightings.total.increment(laptop.key)
      for group in groups_of(booking) { sightings.by_group.increment((laptop.key, group)) }
    }
  }

  sightings
}

// Says whether a laptop in the meeting points to the booking's group. It does if it has the
// organizer's name, or if most of its other booked meetings were that organizer's or that series'.
pub fn Sightings.point_to(self, meeting: Meeting, booking: Booking) -> Bool {
  meeting.laptops.any(
    laptop => booking.organizer?.key == laptop.key
      or groups_of(booking).any(group => @is_mostly_with(laptop, group, meeting))
  )
}

fn Sightings.is_mostly_with(self, laptop: Name, group: Group, left_out: Meeting) -> Bool {
  var total = @total.get(laptop.key) else 0
  var with_group = @by_group.get((laptop.key, group)) else 0
  if left_out.booking is some(booking) {
    total -= 1
    if groups_of(booking).has(group) { with_group -= 1 }
  }

  2 * with_group > total
}
