// The game that's being played, which is kept in the browser and shared by its tabs.
import storage
import widgets/toasts
import ./rules/diary { Diary, Seed }
import ./rules/house { Move, Refusal }

var first_seed = random_seed()
live saved = storage.slot("sale-or-return", Diary(@first_seed))

pub live house = @saved.value.replay()
pub live can_undo = @saved.value.last_decision() is not none

// A move or a new game puts an end to this, even if the browser has no room to save it.
pub live is_save_unreadable = @saved.is_unreadable and not @saved.has_failed

// The first game is saved as soon as it's dealt, so that a reload doesn't deal another. A save that
// can't be read is left alone until a move is made, in case a later version can read it.
task save_first_game {
  if @saved.found is none and not @saved.is_unreadable { start(@first_seed) }
}

pub fn random_seed() -> Seed { 1 + Random.below(99_999) }

pub fn start(seed: Seed) { @saved.set(Diary(seed)) }

pub fn play(move: Move) {
  match @house.refusal(move) {
    some(refusal) => explain(refusal)
    none => @saved.change(it => it.moves.push(move))
  }
}

// Each refusal replaces the last, or they would pile up over the page. Only a toast with a button
// goes when its action is restarted.
action explain(refusal: Refusal) {
  restart if running

  _ = await toasts.show_with_button(refusal.reason, "OK", kind: :warning, duration: 5s)
}

pub fn undo() { @saved.change(it => it.undo()) }
