// A pin at the window's edge, which points to the van.
import icons { Icon }
import ./camera { Bearing }

pub view VanMarker(bearing: Bearing) {
  <div class="rim">
    <div
      class="marker"
      role="img"
      aria-label="The van is this way."
      style.left="{F64(bearing.edge.x) * 100}%"
      style.top="{F64(bearing.edge.y) * 100}%"
    >
      <span style.rotate="{F64(bearing.heading.y).atan2(F64(bearing.heading.x))}rad"></span>
      <Icon name={icons.truck}/>
    </div>
  </div>
}
