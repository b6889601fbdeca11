// Making a home-made order, opening one, and the list of them, which every tab shares.
import storage
import worker
import ../rules/home_made { Link, Puzzle, Solution }
import ../rules/menu { Order }
import ../rules/shelf { Entry, Shelf }
import ../rules/trial { Proposal }
import ./game
import ./kitchen

live saved = storage.slot("home-made", Shelf())
pub live listed = @saved.value.entries

pub fn list(entry: Entry) { @saved.change(it => it.put(entry)) }
pub fn unlist(id: Text) { @saved.change(it => it.remove(id)) }
pub fn name_if_blank(puzzle: Puzzle) -> Text { @saved.value.name_for(puzzle, :blank) }

// This is false while a link is still being checked.
pub var is_no_good = false

pub fn open(link: Link?) {
  @is_no_good = false
  game.put_away()
  if link?.design() is some(design) and await solve(design.puzzle) is some(solution) {
    list(Entry.of(design, solution.par()))
    game.take_up(solution.order(design.name))
  } else {
    @is_no_good = true
  }
}

pub data Made { order: Order, link: Link }

pub fn make(proposal: Proposal) -> Made {
  solution = await solve(proposal.puzzle) else panic("the maker's own moves fill it")

  // The name is settled only now, since another tab may have listed the puzzle meanwhile.
  design = @saved.change(it => it.put_made(proposal.puzzle, proposal.name, solution.par()))

  // The name is used up, so that the next order doesn't take it by accident.
  kitchen.keep_name("")
  Made { order: solution.order(design.name), link: design.link() }
}

// The search runs off the page's thread, unless the worker's script can't be loaded.
fn solve(puzzle: Puzzle) -> Solution? {
  if await worker.run(() => puzzle.solve()) is some(answer) { answer } else { puzzle.solve() }
}
