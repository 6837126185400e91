// How a room leaves lines for its players, and the terms for what one client has been sent.
part of room

pub fn Room.take_notices(edit self) -> List<Notice> { @notices.take() }

fn Room.tell(edit self, seat: Size, take lines: Text) {
  claim every client: ClientId {
    sent_to(@notices, client)
      == if is_held_by(@seats[seat], client) {
        sent_to(old @notices, client) + [Notice(client, lines)]
      } else {
        sent_to(old @notices, client)
      }
  }

  if @seats[seat].client() is some(client) { @notices.push(Notice(client, lines)) }
}

// `lines` has what to tell each seat, if anything.
fn Room.tell_each(edit self, take lines: List<Text?>) {
  claim every client: ClientId {
    sent_to(@notices, client)
      == sent_to(old @notices, client) + meant_for(held(@seats, client), lines, client)
  }

  for seat, own in take lines {
    if take own is some(text) { @tell(seat, text) }
  }
}

// A loop over the seats would do, but it would need a proof of its own. Every notice to several
// seats goes through `tell_each`, so that the proof of secrecy has just one loop to follow, and can
// compare two rooms by the lists that they give it.
fn Room.tell_all(edit self, lines: Str) {
  claim every client: ClientId {
    sent_to(@notices, client)
      == sent_to(old @notices, client) + announced(held(@seats, client), lines, client)
  }

  @tell_each(copies(lines, @seats.size))
}

fn Room.tell_others(edit self, actor: Size, lines: Str) {
  @tell_each(copies(lines, @seats.size, except: actor))
}

fn copies(lines: Str, count: Size, except: Size? = none) -> List<Text?> {
  claim result.size == count

  List.filled_by(count, seat => if seat == except { none } else { Text(lines) })
}

spec fn sent_to(notices: [Notice], client: ClientId) -> [Notice] {
  opaque
  notices.filter(notice => notice.client == client)
}

// Which of the seats this client holds.
spec fn held(seats: [Seat], client: ClientId) -> [Bool] {
  seats.map(seat => is_held_by(seat, client))
}

// What `tell_each` sends to a client, given which of the seats it holds.
spec fn meant_for(is_held: [Bool], lines: [Text?], client: ClientId) -> [Notice] {
  opaque
  if lines.size == 0 { return [] }
  last = lines.size - 1
  earlier = meant_for(is_held, lines[..last], client)
  if lines[last] is some(text) and last < is_held.size and is_held[last] {
    earlier + [Notice(client, text)]
  } else {
    earlier
  }
}

// What `tell_all` sends to a client.
spec fn announced(is_held: [Bool], lines: Str, client: ClientId) -> [Notice] {
  opaque
  meant_for(is_held, is_held.map(_ => some(Text(lines))), client)
}
