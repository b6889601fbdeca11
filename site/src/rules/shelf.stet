// The home-made orders that have been made or opened in this browser, with the latest first.
import json { Json }
import ./home_made { Design, Link }

// Par is kept so that the list needs no search. Opening an order always works it out again.
pub data Entry { key id: Text, link: Link, par: Size }
pub Entry is Json

pub fn Entry.of(design: Design, par: Size) -> Entry {
  Entry { id: design.id(), link: design.link(), par }
}

pub type Shelf { pub readonly entries: List<Entry> = [] }
  // A puzzle appears once.
  // allow(slow-guard): entries are added by hand, one at a time, so there are few.
  claim every later in 0..@entries.size {
    every earlier in 0..later { @entries[earlier].id != @entries[later].id }
  }

pub Shelf is Json

pub fn Shelf.new() -> Shelf { Shelf {} }

pub fn Shelf.put(edit self, entry: Entry) {
  claim @entries == [entry] + (old @entries).filter(it => it.id != entry.id)

  @remove(entry.id)
  @entries.insert(0, entry)
}

pub fn Shelf.remove(edit self, id: Str) {
  claim @entries == (old @entries).filter(it => it.id != id)

  @entries.retain(it => it.id != id)
}
