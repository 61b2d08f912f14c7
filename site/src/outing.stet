// Whether the person is with today, or has left it standing still.
import ./controls
import ./shelf { Loaf }

pub type Place = today | shelf | visit(Loaf)

pub var place = Place.today
pub live is_away = @place is not :today

// What's done in one place is never heard in another.
pub fn go_to(take next: Place) {
  if @is_away { controls.forget_unheard() } else { controls.leave_today() }
  @place = next
}
