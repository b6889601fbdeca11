// The home-made orders that have been made or opened in this browser, with the latest first.
import json { Json }
import ./home_made { Design, Link, Puzzle, TypedName, default_name, read_name }

// Par is kept so that the list needs no search. Opening an order always works it out again.
pub data Entry { key id: Text, link: Link, par: Size }
pub Entry is Json

pub fn Entry.of(design: Design, par: Size) -> Entry {
  Entry { id: design.puzzle.id(), link: design.link(), par }
}

pub type Shelf { pub readonly entries: List<Entry> = [] }
  // A puzzle appears once.
  // allow(slow-guard): entries are added by hand, one at a time, so there are few.
  claim every later in 0..@entries.size {
    every earlier in 0..later { @entries[earlier].id != @entries[later].id }
  }

pub Shelf is Json

pub fn Shelf.new() -> Shelf { Shelf {} }

pub fn Shelf.put(edit self, entry: Entry) {
  claim @entries == [entry] + (old @entries).filter(it => it.id != entry.id)

  @remove(entry.id)
  @entries.insert(0, entry)
}

// The name that a puzzle gets when it's finished. A listed one may have been changed by hand.
pub fn Shelf.name_for(self, puzzle: Puzzle, typed: TypedName) -> Text {
  if typed is :given(name) { return name }
  id = puzzle.id()
  entry = @entries.first_where(it => it.id == id) else return default_name
  if read_name(entry.link.name) is some(:given(name)) { name } else { default_name }
}

// Names a puzzle that has just been finished, and lists it.
pub fn Shelf.put_made(edit self, puzzle: Puzzle, typed: TypedName, par: Size) -> Design {
  claim result.puzzle == puzzle and @entries.first() == Entry.of(result, par)
  claim @entries.first()?.link.name == result.name
  claim if typed is :given(name) { result.name == name }
  claim if typed == :blank and not (old @entries).any(it => it.id == puzzle.id()) {
    result.name == "Home-Made Pastry"
  }

  // A blank name never renames a listed order, unless its name is one that no link could have.
  claim every entry in old @entries {
    if typed == :blank and read_name(entry.link.name) is some(:given(_)) {
      any kept in @entries { kept.id == entry.id and kept.link.name == entry.link.name }
    }
  }

  design = Design { puzzle, name: @name_for(puzzle, typed) }
  @put(Entry.of(design, par))
  design
}

pub fn Shelf.remove(edit self, id: Str) {
  claim @entries == (old @entries).filter(it => it.id != id)

  @entries.retain(it => it.id != id)
}
