// Looks after today's loaf, from the van's arrival until the gulls are let in.
import browser
import ./dough { SavedDough }
import ./portrait
import ./shelf { Label, Loaf }
import ./world { SavedWorld }

var todays: Loaf? = none

// The day that the page opens on, if it isn't a new morning.
pub fn resume() -> SavedWorld? {
  newest = try (try await shelf.labels()).first()
  if not await shelf.is_waiting(newest) { return none }
  loaf = try await shelf.fetch(newest)
  @todays = loaf
  loaf.baked.value
}

pub fn keep(dough: SavedDough) {
  baked = SavedWorld.waiting(dough) else panic("the van hasn't arrived")
  loaf = Loaf { label: Label(Clock.now()), baked: Frozen.of(baked) }
  see_to(:keep(loaf, portrait.draw(loaf.baked.value, portrait.small_width)))
}

pub fn give_to_gulls() { see_to(:give_to_gulls) }

type Chore = keep(Loaf, HTMLCanvasElement) | give_to_gulls

// However slow the disk is, a loaf is on the shelf before it's marked as eaten.
action see_to(chore: Chore) {
  queue if running

  match chore {
    :keep(loaf, canvas) => {
      pictured = Loaf { ..loaf, picture: await portrait.jpeg_of(canvas) }
      @todays = pictured
      _ = await shelf.put(pictured)
    }
    :give_to_gulls => if @todays.take() is some(loaf) { await shelf.stop_waiting(loaf.label) }
  }
}
