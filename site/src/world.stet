// Everything that's in the picture.
import ./animal { Animal }
import ./camera { Camera }
import ./cloak { Flash, Pushes }
import ./geometry { Point }
import ./sea { Sea }
import ./toy { Toy }

pub data World {
  squid: Toy = Toy(),
  water: Sea,
  animal: Animal = Animal(),
  meetings: Int = 0,
  camera: Camera = Camera(),
  // Where the squid is looking, in its own frame.
  gaze: Point = geometry.origin,
}

// The squid watches the pointer if there's one to watch, and otherwise the animal.
pub fn World.tick(edit self, pushes: Pushes, pointer: Point?, is_calm: Bool) -> List<Flash> {
  // The squid moves on by just one tick, with these pushes, and each change is passed on once.
  claim @squid.ticks == old @squid.ticks + 1
  claim @squid.cloak.rubber == old @squid.cloak.rubber
  claim toy.moves_arms(old @squid, pushes, @squid.cloak.arms)
  claim every i in 0..cloak.arm_count {
    result.count(flash => flash.arm == i)
      == if cloak.has_changed(old @squid.cloak, @squid.cloak, i) { 1 } else { 0 }
  }

  claim if is_calm { @camera.zoom == camera.calm_zoom }

  flashes = @squid.tick(pushes)
  @water.tick(@squid.swim)
  if @animal.tick(@squid.swim) { @meetings += 1 }
  bend = @squid.pose.mean_bend()
  @camera.follow(
    @squid.swim,
    rubber: @squid.cloak.rubber,
    bend: bend,
    animal_presence: @animal.presence(),
    is_calm: is_calm,
  )
  sight = @squid.swim.to_body(pointer else @animal.position) - geometry.point(0, -0.7)
  @gaze = @gaze.mix(sight / (sight.length() + 0.6), 0.12)
  flashes
}
