// Pairs a display's connections with its disconnections.
import ./rows { Name }
import ./timeline { Span, minute_from, minute_of }

// Anything that's connected for longer than this has been left in the room, or lives there.
const longest_session = 4 * 60

// A laptop that's back within this many minutes only had a loose cable.
const longest_dropout = 2

pub data Plug { at: Moment, is_connect: Bool, laptop: Name? }

// A time when someone was using the display.
pub data Session { laptop: Name?, span: Span }

// If either laptop has no name, both this and `is_other_laptop` are false.
pub fn Session.is_same_laptop(self, other: Session) -> Bool {
  @laptop is some(own) and other.laptop is some(others) and own.key == others.key
}

pub fn Session.is_other_laptop(self, other: Session) -> Bool {
  @laptop is some(own) and other.laptop is some(others) and own.key != others.key
}

fn Plug.key(self) -> Str {
  if @laptop is some(laptop) { laptop.key } else { "" }
}

// What a display's log has shown so far.
type Display {
  sessions: List<Session> = [],
  open: Map<Text, Int> = Map(),  // This has the position of each connected laptop's session.
  latest_key: Text = "",
}

// Returns the sessions in order of their starts. A connection with no believable end counts only
// for the minute in which it was made.
pub fn sessions(plugs: [Plug]) -> List<Session> {
  var display = Display {}
  in_order = plugs.sorted_by(plug => (plug.at, plug.key()))
  for together in in_order.chunks_by(plug => plug.at) {
    quick = display.quick_plug_ins(together)
    for plug in together {
      if not plug.is_connect { display.disconnect(plug) }
    }

    // A quick plug-in has ended already, so it can't take the display from one that stays.
    for plug in together {
      if plug.is_connect and quick.has(plug.key()) { display.sessions.push(plug.first_minute()) }
    }

    for plug in together {
      if plug.is_connect and not quick.has(plug.key()) { display.connect(plug) }
    }
  }

  without_dropouts(display.sessions)
}

fn Plug.first_minute(self) -> Session {
  start = minute_of(@at)
  Session { laptop: @laptop, span: Span { start, end: start + 1 } }
}

fn Display.connect(edit self, plug: Plug) {
  @latest_key = plug.key()
  @open[plug.key()] = @sessions.size
  @sessions.push(plug.first_minute())
}

fn Display.disconnect(edit self, plug: Plug) {
  at = @open.swap_remove(if plug.laptop is none { @latest_key[..] } else { plug.key() }) else return
  start = @sessions[at].span.start
  unplugged = minute_from(plug.at)
  if unplugged - start > longest_session { return }

  // The next laptop takes the display over, even if this one is still connected.
  end = min(unplugged, @sessions.get(at + 1)?.span.start else unplugged)
  if end > start { @sessions[at].span = Span { start, end } }
}

// Events with the very same time are in no known order, so they're counted. Returns keys whose
// connections among them were only quick plug-ins.
fn Display.quick_plug_ins(self, together: [Plug]) -> Set<Text> {
  if together.size == 1 { return Set() }

  var gains = Map<Text, Int>()
  for plug in together {
    gains.get_or_insert(plug.key(), 0) += if plug.is_connect { 1 } else { -1 }
  }

  // An event with no name may be any laptop's.
  is_vacated = gains.has("") and ends_unplugged(@is_in_use(together[0].at), gains.values().sum())
  Set.of(
    gains.keys()
      .filter(key => is_vacated or (key != "" and ends_unplugged(@open.has(key), gains[key])))
  )
}

// `gain` is the number of connections, less the number of disconnections.
fn ends_unplugged(was_connected: Bool, gain: Int) -> Bool {
  if was_connected { gain < 0 } else { gain <= 0 }
}

// A laptop that another took over from may never be logged as unplugged.
fn Display.is_in_use(self, now: Moment) -> Bool {
  @open.has(@latest_key)
    or @open.any((_, at) => minute_of(now) - @sessions[at].span.start <= longest_session)
}

fn without_dropouts(found: [Session]) -> List<Session> {
  var joined = List<Session>()
  for session in found {
    if joined.last() is some(last)
        and last.laptop is some(laptop)
        and session.laptop?.key == laptop.key
        and session.span.start - last.span.end <= longest_dropout {
      joined[joined.size - 1].span = Span { start: last.span.start, end: session.span.end }
    } else {
      joined.push(session)
    }
  }

  joined
}
