// Everything that's in the picture.
import ./camera { Camera }
import ./cloak { Flash, Pushes }
import ./geometry { Point }
import ./sea { Sea }
import ./stranger { Stranger }
import ./toy { Toy }

pub data World {
  squid: Toy = Toy(),
  water: Sea,
  other: Stranger = Stranger(),
  meetings: Int = 0,
  camera: Camera = Camera(),
  // Where the squid is looking, in its own frame.
  gaze: Point = geometry.origin,
}

// The squid watches the pointer if there's one to watch, and otherwise the other animal.
pub fn World.tick(edit self, pushes: Pushes, pointer: Point?, is_calm: Bool) -> List<Flash> {
  flashes = @squid.tick(pushes)
  @water.tick(@squid.swim)
  if @other.tick(@squid.swim) { @meetings += 1 }
  bend = @squid.pose.mean_bend()
  @camera.follow(@squid.swim, bend: bend, company: @other.presence(), is_calm: is_calm)
  sight = @squid.swim.to_body(pointer else @other.position) - geometry.point(0, -0.7)
  @gaze = @gaze.mix(sight / (sight.length() + 0.6), 0.12)
  flashes
}
