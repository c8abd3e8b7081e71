// Gathers the minutes in which each room was used, booked and unwatched.
import ./calendar { Booking }
import ./evidence { Evidence, are_keyed_by_name }
import ./ledger { Timelines }
import ./meetings { Meeting }
import ./rows { Name }
import ./timeline { Timeline }
import ./usage { Usage, is_used }

pub data Room { name: Name, timelines: Timelines }

spec fn is_booked(key: Str, minute: Int, bookings: [Booking]) -> Bool {
  any booking in bookings {
    booking.status is :standing and booking.slot.room.key == key and booking.slot.span.has(minute)
  }
}

pub spec fn Room.is_used_for(self, meetings: [Meeting]) -> Bool {
  every minute: Int {
    @timelines.used.has(minute) == is_used(@name.key, minute, meetings)
  }
}

pub spec fn Room.is_booked_for(self, bookings: [Booking]) -> Bool {
  every minute: Int {
    @timelines.booked.has(minute) == is_booked(@name.key, minute, bookings)
  }
}

pub spec fn has_room(rooms: [Room], key: Str) -> Bool {
  any room in rooms { room.name.key == key }
}

pub spec fn has_no_room_twice(rooms: [Room]) -> Bool {
  every i in 0..rooms.size {
    every j in 0..i { rooms[i].name.key != rooms[j].name.key }
  }
}

// Returns the rooms in order of their names.
pub fn of_rooms(bookings: [Booking], sensed: Map<Text, Evidence>, usage: Usage) -> List<Room> {
  proved require are_keyed_by_name(sensed)
  claim has_no_room_twice(result)
  claim every key, _ in sensed { has_room(result, key) }
  claim every room in result { room.is_booked_for(bookings) }
  claim every room in result {
    sensed.get(room.name.key) is some(seen) and room.timelines.unwatched == seen.unwatched
  }

  claim every room in result {
    every minute: Int {
      room.timelines.used.has(minute) == usage.has(room.name.key, minute)
    }
  }

  standing = standing_by_room(bookings)
  var rooms = List<Room>()
  for key, seen in sensed {
    invariant every room in rooms { room.is_booked_for(bookings) }

    no_bookings = List<Booking>()
    booked = Timeline.of((standing.get(key) else no_bookings).map(booking => booking.slot.span))
    rooms.push(Room {
      name: seen.name,
      timelines: Timelines { used: usage.in_room(seen.name), booked, unwatched: seen.unwatched },
    })
  }

  rooms.sort_by(room => room.name.key[..])
  rooms
}

// Returns the bookings that stand, by their rooms' keys.
fn standing_by_room(bookings: [Booking]) -> Map<Text, List<Booking>> {
  claim every key, own in result {
    every booking in own {
      bookings.has(booking) and booking.status is :standing and booking.slot.room.key == key
    }
  }

  claim every booking in bookings {
    booking.status is not :standing
      or (result.get(booking.slot.room.key) is some(own) and own.has(booking))
  }

  var standing = Map<Text, List<Booking>>()
  for booking in bookings {
    if booking.status is :standing {
      standing.get_or_insert(booking.slot.room.key, []).push(booking)
    }
  }

  standing
}
