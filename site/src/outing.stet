// Whether the person is with today, or has left it standing still.
import ./camera { Camera }
import ./controls
import ./loaf { Loaf }

pub type Place = today | shelf | visit(Loaf)

pub var place = Place.today
pub live is_away = @place is not :today

// A visit's camera is kept here, so that it outlasts a lost GPU but not the visit.
pub var visitors_camera = Camera.unfitted()

pub fn note_camera(latest: Camera) { @visitors_camera = latest }

// What's done in one place is never heard in another.
pub fn go_to(take next: Place) {
  if @is_away { controls.forget_unheard() } else { controls.leave_today() }
  @place = next
  @visitors_camera = Camera.unfitted()
}
