// Looks after today's loaf, from the van's arrival until the gulls are let in.
import ./dough { SavedDough }
import ./loaf { Label, Loaf }
import ./portrait
import ./shelf

pub var todays: Loaf? = none
var is_due = false

// Today's loaf, for as long as leaving the page would lose it.
var only_here: Label? = none
pub live has_only_copy = @only_here is not none

// Today's loaf, with its picture, if the browser wouldn't keep it.
var refused: (Loaf, List<u8>)? = none
pub live is_unkept = @refused is not none
pub live is_busy = see_to.running

// The loaf that the page opens on, if it isn't a new morning.
pub fn resume() -> Loaf? {
  newest = try (try await shelf.labels()).first()
  if not await shelf.is_waiting(newest) { return none }
  loaf = try await shelf.fetch(newest)
  @todays = loaf
  loaf
}

pub fn receive(dough: SavedDough) {
  label = Label(Clock.now())
  @todays = Loaf.of(label, dough) else panic("the van hasn't arrived")
  @only_here = label
  @is_due = true
}

// This waits for the GPU. If that's lost meanwhile, the loaf is still due when it comes back.
pub fn keep_if_due() {
  if not @is_due { return }
  loaf = @todays else return
  picture = await portrait.small_jpeg(loaf)
  @is_due = false
  see_to(:keep(loaf, picture))
}

pub fn try_again() { see_to(:try_again) }

pub fn give_to_gulls() {
  if @todays is some(loaf) { see_to(:give_to_gulls(loaf.label)) }
}

type Chore = keep(Loaf, picture: List<u8>) | try_again | give_to_gulls(Label)

// However slow the disk is, a loaf is on the shelf before it's marked as eaten.
action see_to(chore: Chore) {
  queue if running

  match chore {
    :keep(loaf, picture) => if await shelf.put(loaf, picture) {
      settle(loaf.label)
    } else {
      @refused = (loaf, picture)
    }
    :try_again => if @refused is some((loaf, picture)) and await shelf.put(loaf, picture) {
      settle(loaf.label)
    }
    :give_to_gulls(label) => {
      settle(label)
      await shelf.stop_waiting(label)
    }
  }
}

// This loaf is on the shelf, or is the gulls'.
fn settle(label: Label) {
  @refused = none
  if @only_here == label { @only_here = none }
}
