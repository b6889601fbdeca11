// Saving the kitchen's work. Each tab has its own. The work that was last changed in any tab is
// kept too, for a tab that has none yet.
import storage
import ../rules/kitchen_work { KitchenWork }
import ../rules/trial { Trial }

// A tab saves its own as the kitchen opens, when there's no change to lose, so telling the maker of
// a failed save is left to the other slot.
live own = storage.slot("kitchen-in-tab", KitchenWork {}, area: :session, shows_notice: false)
live latest = storage.slot("kitchen", KitchenWork {})
pub live work = @own.found else @latest.value

// From here on, no other tab's work reaches this one.
pub fn adopt_work() {
  if @own.found is none { @own.set(@work) }
}

fn change(make_change: fn(edit KitchenWork)) {
  var changed = copy @work
  make_change(edit changed)
  if changed == @work { return }
  @own.set(changed)
  @latest.set(changed)
}

pub fn keep_trial(trial: Trial) { change(it => it.keep(trial)) }
pub fn keep_row(row: Size) { change(it => it.row = row) }
pub fn keep_name(name: Text) { change(it => it.name = copy name) }
