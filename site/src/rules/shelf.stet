// The home-made orders that have been made or opened in this browser, with the latest first.
import json { Json }
import ./home_made { Design, Link, default_name, name_from }

// Par is kept so that the list needs no search. Opening an order always works it out again.
pub data Entry { key id: Text, link: Link, par: Size }
pub Entry is Json

pub fn Entry.of(design: Design, par: Size) -> Entry {
  Entry { id: design.id(), link: design.link(), par }
}

pub type Shelf { pub readonly entries: List<Entry> = [] }
  // A puzzle appears once.
  // allow(slow-guard): entries are added by hand, one at a time, so there are few.
  claim every later in 0..@entries.size {
    every earlier in 0..later { @entries[earlier].id != @entries[later].id }
  }

pub Shelf is Json

pub fn Shelf.new() -> Shelf { Shelf {} }

pub fn Shelf.put(edit self, entry: Entry) {
  claim @entries == [entry] + (old @entries).filter(it => it.id != entry.id)

  @remove(entry.id)
  @entries.insert(0, entry)
}

// The name that a puzzle gets if its maker gives none. A saved one may have been changed by hand.
pub fn Shelf.name_for(self, id: Str) -> Text {
  entry = @entries.first_where(it => it.id == id) else return default_name
  name_from(entry.link.name) else default_name
}

// Lists an order that has just been finished, and returns the name that it's listed under.
pub fn Shelf.put_made(edit self, made: Entry, is_named: Bool) -> Text {
  claim @entries.first() == Entry { ..made, link: Link { ..made.link, name: result } }
  claim if is_named { result == made.link.name }
  claim if not is_named and not (old @entries).any(it => it.id == made.id) {
    result == "Home-Made Pastry"
  }

  // A blank name never renames a listed order, unless its name is one that no link could have.
  claim every entry in old @entries {
    if not is_named and name_from(entry.link.name) == entry.link.name {
      any kept in @entries { kept.id == entry.id and kept.link.name == entry.link.name }
    }
  }

  name = if is_named { made.link.name } else { @name_for(made.id) }
  @put(Entry { ..made, link: Link { ..made.link, name } })
  name
}

pub fn Shelf.remove(edit self, id: Str) {
  claim @entries == (old @entries).filter(it => it.id != id)

  @entries.retain(it => it.id != id)
}
