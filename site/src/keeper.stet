// Looks after today's loaf, from the van's arrival until the gulls are let in.
import ./dough { SavedDough }
import ./portrait
import ./shelf { Label, Loaf }
import ./world { SavedWorld }

pub var todays: Loaf? = none
var is_due = false

// Today's loaf, for as long as leaving the page would lose it.
var only_here: Label? = none
pub live has_only_copy = @only_here is not none

// Today's loaf, with its picture, if the browser wouldn't keep it.
var refused: Loaf? = none
pub live is_unkept = @refused is not none
pub live is_busy = see_to.running

// The day that the page opens on, if it isn't a new morning.
pub fn resume() -> SavedWorld? {
  newest = try (try await shelf.labels()).first()
  if not await shelf.is_waiting(newest) { return none }
  loaf = try await shelf.fetch(newest)
  @todays = loaf
  loaf.baked.value
}

pub fn receive(dough: SavedDough) {
  baked = SavedWorld.waiting(dough) else panic("the van hasn't arrived")
  label = Label(Clock.now())
  @todays = Loaf { label, baked: Frozen.of(baked) }
  @only_here = label
  @is_due = true
}

// This waits for the GPU. If that's lost meanwhile, the loaf is still due when it comes back.
pub fn keep_if_due() {
  if not @is_due { return }
  loaf = @todays else return
  picture = await portrait.small_jpeg(loaf)
  @is_due = false
  see_to(:keep(Loaf { ..loaf, picture }))
}

pub fn try_again() { see_to(:try_again) }

pub fn give_to_gulls() {
  if @todays is some(loaf) { see_to(:give_to_gulls(loaf.label)) }
}

type Chore = keep(Loaf) | try_again | give_to_gulls(Label)

// However slow the disk is, a loaf is on the shelf before it's marked as eaten.
action see_to(chore: Chore) {
  queue if running

  match chore {
    :keep(loaf) => if await shelf.put(loaf) { settle(loaf.label) } else { @refused = loaf }
    :try_again => if @refused is some(loaf) and await shelf.put(loaf) { settle(loaf.label) }
    :give_to_gulls(label) => {
      settle(label)
      await shelf.stop_waiting(label)
    }
  }
}

// This loaf is on the shelf, or is the gulls'.
fn settle(label: Label) {
  @refused = none
  if @only_here == label { @only_here = none }
}
