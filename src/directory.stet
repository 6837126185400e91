// Tracks which rooms are open and which are abandoned, so that no command has to search them all.
import shared_state { KeyQueue, Visitor }
import ./command { Name }
import ./room { Room }

const max_listed = 50

// Each queue has its oldest room first. An open room is `unlisted` until there's a place for it.
pub type Directory {
  pub readonly listed: KeyQueue<Name> = KeyQueue(),
  pub readonly unlisted: KeyQueue<Name> = KeyQueue(),
  pub readonly abandoned: KeyQueue<Name> = KeyQueue(),
}

pub fn Directory.new() -> Directory { Directory {} }

pub fn Directory.visit_tables(edit self, edit visitor: Visitor) {
  @listed.visit(edit visitor)
  @unlisted.visit(edit visitor)
  @abandoned.visit(edit visitor)
}

pub fn Directory.update(edit self, name: Name, room: Room) {
  if room.abandoned_at is none { @abandoned.remove(name) } else { @abandoned.push_back(name) }
  if room.is_open() { @list(name) } else { @unlist(name) }
}

pub fn Directory.remove(edit self, name: Name) {
  @abandoned.remove(name)
  @unlist(name)
}

fn Directory.list(edit self, name: Name) {
  if @listed.has(name) { return }
  if @listed.size() < max_listed { @listed.push_back(name) } else { @unlisted.push_back(name) }
}

fn Directory.unlist(edit self, name: Name) {
  if not @listed.has(name) { return @unlisted.remove(name) }
  @listed.remove(name)
  if @unlisted.pop_front() is some(next) { @listed.push_back(next) }
}
