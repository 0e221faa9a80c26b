// The squid as a whole, which moves on in fixed ticks whatever the screen's frame rate.
import ./cloak { Cloak, Flash, Pushes, arm_count }
import ./pose { Pose }

pub const flare_ticks = 50

// A flash, for as long as it's on the screen.
pub data Flare { flash: Flash, tick: Int }

pub type Toy {
  pub readonly cloak: Cloak = Cloak(),
  pub readonly pushes: Pushes = cloak.no_pushes,
  pub readonly pose: Pose = Pose(),
  pub readonly ticks: Int = 0,
  pub readonly flares: List<Flare> = [],
  pub readonly flash_count: Int = 0,
}
  claim every flare in @flares { flare.tick <= @ticks }

pub fn Toy.new() -> Toy { Toy {} }

pub fn Toy.is_held(self) -> Bool { cloak.is_held(@pushes) }

pub fn Toy.tick(edit self, pushes: Pushes) -> List<Flash> {
  // Each change puts exactly one new flash on the screen, and adds one to the count.
  claim every i in 0..arm_count {
    @flares.count(flare => flare.tick == @ticks and flare.flash.arm == i)
      == if cloak.has_changed(old @cloak, @cloak, i) { 1 } else { 0 }
  }

  claim @flash_count == old @flash_count + @flares.count(flare => flare.tick == @ticks)

  flashes = @cloak.tick(pushes)
  now = @ticks + 1
  @ticks = now
  @pushes = pushes
  @pose.tick(@cloak, pushes)
  @flares.retain(flare => now - flare.tick < flare_ticks)
  for flash in flashes { @flares.push(Flare { flash, tick: now }) }
  @flash_count += flashes.size
  flashes
}
