// Pairs a display's connections with its disconnections.
import ./rows { Name }
import ./timeline { Span, minute_from, minute_of }

// Anything that's connected for longer than this has been left in the room, or lives there.
const longest_session = 4 * 60

// A laptop that's back within this many minutes only had a loose cable.
const longest_dropout = 2

pub data Plug { at: Moment, is_connect: Bool, laptop: Name? }

// A time when someone was using the display.
pub data Session { laptop: Name?, span: Span }

// If either laptop has no name, both this and `is_other_laptop` are false.
pub fn Session.is_same_laptop(self, other: Session) -> Bool {
  @laptop is some(own) and other.laptop is some(others) and own.key == others.key
}

pub fn Session.is_other_laptop(self, other: Session) -> Bool {
  @laptop is some(own) and other.laptop is some(others) and own.key != others.key
}

fn Plug.key(self) -> Str {
  if @laptop is some(laptop) { laptop.key } else { "" }
}

// Returns the sessions in order of their starts. A connection with no believable end counts only
// for the minute in which it was made.
pub fn sessions(plugs: [Plug]) -> List<Session> {
  var found = List<Session>(), open = Map<Text, Int>(), latest_key = ""
  for plug in plugs.sorted_by(plug => (plug.at, plug.is_connect, plug.key())) {
    if plug.is_connect {
      start = minute_of(plug.at)
      latest_key = plug.key()
      open[latest_key] = found.size
      found.push(Session { laptop: plug.laptop, span: Span { start, end: start + 1 } })
    } else if open.swap_remove(if plug.laptop is none { latest_key[..] } else { plug.key() })
        is some(at) {
      start = found[at].span.start
      unplugged = minute_from(plug.at)
      if unplugged - start > longest_session { continue }

      // The next laptop takes the display over, even if this one is still connected.
      end = if found.get(at + 1) is some(next) {
        min(unplugged, next.span.start)
      } else {
        unplugged
      }

      if end > start { found[at].span = Span { start, end } }
    }
  }

  without_dropouts(found)
}

fn without_dropouts(found: [Session]) -> List<Session> {
  var joined = List<Session>()
  for session in found {
    if joined.last() is some(last)
        and last.laptop is some(laptop)
        and session.laptop?.key == laptop.key
        and session.span.start - last.span.end <= longest_dropout {
      joined[joined.size - 1].span = Span { start: last.span.start, end: session.span.end }
    } else {
      joined.push(session)
    }
  }

  joined
}
