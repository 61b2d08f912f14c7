// Looks after today's loaf, from the van's arrival until it's on the shelf, or is the gulls'.
import ./day { Phase }
import ./dough { SavedDough }
import ./loaf { Label, Loaf }
import ./portrait
import ./shelf

// A loaf goes through these in order, but skips `refused` unless the browser won't keep it.
type Stage =
  | no_loaf
  // The van has arrived, and its dough is being copied off the GPU.
  | on_gpu
  // The shelf's small picture of it is being drawn.
  | needs_picture(Loaf)
  // It's being packed and written to disk.
  | storing(Loaf)
  // It waits for "Try again", or for the gulls.
  | refused(Loaf, picture: List<u8>)
  // It has been put on the shelf, or was refused and then left to the gulls.
  | settled(Loaf)

var stage = Stage.no_loaf

// The latest loaf, which stays here until the next van arrives.
pub live todays: Loaf? = match @stage {
  :no_loaf | :on_gpu => none
  :needs_picture(loaf) | :storing(loaf) | :refused(loaf, _) | :settled(loaf) => loaf
}

// Leaving the page would lose it.
pub live is_at_risk = @stage is :on_gpu | :needs_picture(_) | :storing(_) | :refused(_, _)
pub live is_refused = @stage is :refused(_, _)
pub live is_busy = see_to.running

// The loaf that the page opens on, if it isn't a new morning.
pub fn resume() -> Loaf? {
  newest = try (try await shelf.labels()).first()
  if not await shelf.is_waiting(newest) { return none }
  loaf = try await shelf.fetch(newest)
  @stage = :settled(loaf)
  loaf
}

// Each frame tells of the phase that it began in, and the one that it ended in.
pub fn follow_day(began: Phase, ended: Phase) {
  match (began, ended) {
    (:crossing, :baking) => @stage = :on_gpu

    // The GPU was lost with the dough still on it, so the van has to arrive again. Nothing is then
    // at risk, unless a slow disk is still busy with yesterday's loaf.
    (:crossing, :crossing) if @stage is :on_gpu and not @is_busy => @stage = :no_loaf
    (:admiring, :feasting) => if @todays is some(loaf) { see_to(:give_to_gulls(loaf)) }
    else => {}
  }
}

pub fn receive(dough: SavedDough) {
  loaf = Loaf.of(Label(Clock.now()), dough) else panic("the van hasn't arrived")
  @stage = :needs_picture(loaf)
}

// This waits for the GPU. If that's lost meanwhile, the next frame tries again.
pub fn picture_and_store() {
  :needs_picture(loaf) = @stage else return
  picture = await portrait.small_jpeg(loaf)
  @stage = :storing(loaf)
  see_to(:store(loaf, picture))
}

pub fn try_again() { see_to(:try_again) }

type Chore = store(Loaf, picture: List<u8>) | try_again | give_to_gulls(Loaf)

// However slow the disk is, a loaf is on the shelf before it's marked as eaten.
action see_to(chore: Chore) {
  queue if running

  match chore {
    :store(loaf, picture) => await store(loaf, picture)
    :try_again => if @stage is :refused(loaf, picture) { await store(loaf, picture) }
    :give_to_gulls(loaf) => {
      if @is_refused { @stage = :settled(loaf) }
      await shelf.stop_waiting(loaf.label)
    }
  }
}

fn store(loaf: Loaf, picture: [u8]) {
  is_kept = await shelf.put(loaf, picture)

  // If the disk has taken a whole day, the stage is another loaf's by now.
  if @todays?.label != loaf.label { return }
  @stage = if is_kept { :settled(loaf) } else { :refused(loaf, picture) }
}
