// The squid as a whole, which moves on in fixed ticks whatever the screen's frame rate.
import ./cloak { Arms, Cloak, Flash, Pushes, arm_count }
import ./histories { first_snaps_to }
import ./pop { Pop }
import ./pose { Pose }
import ./rubber { Rubber }
import ./rules { follows_rules }
import ./swim { Swim }

pub const flare_ticks = 50

// A flash, for as long as it's on the screen.
pub data Flare { flash: Flash, lit_at: Int }

// An arm takes this long to swing out. A pop that came sooner would leap ahead of the camera.
const turning_ticks = 12

pub type Toy {
  pub readonly cloak: Cloak,
  pub readonly pushes: Pushes = cloak.no_pushes,
  pub readonly pose: Pose = Pose(),
  pub readonly swim: Swim = Swim(),
  // This has no snaps until there has been a pop.
  pub readonly pop: Pop = Pop {},
  pub readonly ticks: Int = 0,
  pub readonly flares: List<Flare> = [],
  pub readonly flash_count: Int = 0,
  // Whether "Pop now" has been pressed, and its snap is still to come.
  pub readonly is_hurried: Bool = false,
}
  claim every flare in @flares { 0 <= @ticks - flare.lit_at < flare_ticks }
  // The squid never moves with more energy than its snaps gave it, or than a hand put in.
  claim @swim.energy <= @cloak.released <= @cloak.work_done
  claim @pop.released <= @pop.stored
  // The glide that the pop figure measures is all paid for by the snaps that it counts.
  claim @swim.energy <= @pop.released
  // A pop is made in one rubber, from its first push to the end of its glide.
  claim every method { @cloak.rubber == old @cloak.rubber or is_at_rest(old self) }
  claim @swim.energy == 0 or @pop.rubber == @cloak.rubber
  // A press of "Pop now" is never kept for a later pop.
  claim not @is_hurried or @cloak.flipped_count() > 0

spec fn is_at_rest(squid: Toy) -> Bool {
  squid.pushes == [0; arm_count]
    and (every limb in squid.cloak.arms { limb is :normal(_) })
    and squid.swim.energy == 0
}

pub fn Toy.new(rubber: Rubber = :classic) -> Toy { Toy { cloak: Cloak(rubber: rubber) } }

pub fn Toy.is_held(self) -> Bool { cloak.is_held(@pushes) }

// Does nothing unless the squid is at rest.
pub fn Toy.change_rubber(edit self, rubber: Rubber) {
  claim @cloak.rubber == if is_at_rest(old self) { rubber } else { old @cloak.rubber }

  // It flips no arm, makes no flash and changes no energy.
  claim identical(self, Toy { ..old self, cloak: @cloak }) and @cloak.arms == old @cloak.arms
  claim @cloak.work_done == old @cloak.work_done and @cloak.released == old @cloak.released

  if @is_held() or @cloak.flipped_count() > 0 or @swim.energy > 0 { return }
  @cloak.change_rubber(rubber)
}

// Does nothing if every arm is normal.
pub fn Toy.hurry(edit self) {
  claim @is_hurried == any limb in @cloak.arms { limb is :flipped(_) }
  claim identical(self, Toy { ..old self, is_hurried: @is_hurried })

  @is_hurried = @cloak.flipped_count() > 0
}

// A hold isn't cut short, and a pop that's under way is left to finish, since either would change
// the size of a pop.
pub fn Toy.skips_wait(self, pushes: Pushes) -> Bool {
  claim result
    == (@is_hurried
      and pushes == [0; arm_count]
      and (@pop.snaps <= 0 or @ticks >= @pop.last_snap_at + 30)
      and every flare in @flares { @ticks >= flare.lit_at + 12 })
  claim terminates

  // The snap would come in the next tick.
  is_popping = @pop.is_under_way(@ticks + 1)
  is_turning = @flares.any(flare => @ticks - flare.lit_at < turning_ticks)
  @is_hurried and not cloak.is_held(pushes) and not is_popping and not is_turning
}

// A tick follows the rules, or else it stands for all the ticks of a wait, up to its first snap.
pub spec fn moves_arms(before: Toy, pushes: Pushes, after: Arms) -> Bool {
  if before.skips_wait(pushes) {
    first_snaps_to(before.cloak.rubber, before.cloak.arms, after)
  } else {
    follows_rules(before.cloak.rubber, before.cloak.arms, pushes, after)
  }
}

pub fn Toy.tick(edit self, pushes: Pushes) -> List<Flash> {
  claim @cloak.rubber == old @cloak.rubber
  claim moves_arms(old self, pushes, @cloak.arms) and @pushes == pushes
  claim @ticks == old @ticks + 1

  // A press lasts until the next snap, and no tick makes one up.
  claim @is_hurried == (old @is_hurried and not result.any(flash => flash.is_snap))

  // Each change puts exactly one new flash on the screen, and adds one to the count.
  claim every i in 0..arm_count {
    @flares.count(flare => flare.lit_at == @ticks and flare.flash.arm == i)
      == if cloak.has_changed(old @cloak, @cloak, i) { 1 } else { 0 }
  }

  claim @flash_count == old @flash_count + @flares.count(flare => flare.lit_at == @ticks)

  // An older flare stays as it is until it's half a second old, and the new ones are those
  // returned.
  claim @flares
    == (old @flares).filter(flare => @ticks - flare.lit_at < 50)
      + result.map(flash => Flare { flash, lit_at: @ticks })
  claim every flash in result {
    flash.is_snap == (old @cloak.arms)[flash.arm].is_flipped()
      and flash.released == (old @cloak.arms)[flash.arm].energy() * 9 / 10
  }

  // The squid is shot with all that this tick's snaps released and no more, less the water's drag.
  spec launched = old @swim.energy + result.sum(flash => flash.released)
  claim @swim.energy == max(launched - launched / 80 - 2, 0)

  // A snap from rest starts the pop figure afresh, and every snap is added to it.
  spec earlier = if old @swim.energy == 0 and result.any(flash => flash.is_snap) {
    Pop {}
  } else {
    old @pop
  }

  claim @pop.released == earlier.released + result.sum(flash => flash.released)
  claim @pop.stored == earlier.stored + result.sum(flash => flash.stored)

  // A glide that has just ended is still put down to the rubber that made it.
  claim if old @swim.energy > 0 { @pop.rubber == @cloak.rubber }

  if @skips_wait(pushes) {
    @cloak.skip_wait()
    @pose.settle(@cloak)
  }

  flashes = @cloak.tick(pushes)

  // A press of "Pop now" that outlasts this tick has to have a flipped arm left to hurry. These two
  // steps show that: each change has a flash, so with no snap among them, no arm has come home.
  prove every i in 0..arm_count {
    if cloak.has_changed(old @cloak, @cloak, i) { flashes.any(flash => flash.arm == i) }
  }

  prove flashes.any(flash => flash.is_snap) or every i in 0..arm_count {
    if (old @cloak.arms)[i].is_flipped() { @cloak.arms[i].is_flipped() }
  }

  now = @ticks + 1
  @ticks = now
  @pushes = pushes
  @pose.tick(@cloak, pushes)
  @flares.retain(flare => now - flare.lit_at < flare_ticks)
  @flares.append(flashes.map(flash => Flare { flash, lit_at: now }))
  @flash_count += flashes.size
  if flashes.any(flash => flash.is_snap) { @is_hurried = false }
  @pop.add_snaps(flashes, now, @cloak.rubber, is_gliding: @swim.energy > 0)
  launch(edit @swim, flashes)
  @pop.add_glide(@swim)
  @swim.tick()
  flashes
}

fn launch(edit body: Swim, flashes: [Flash]) {
  proved require every flash in flashes { flash.is_snap or flash.stored == 0 }
  claim body.energy == old body.energy + flashes.sum(flash => flash.released)

  for flash in flashes {
    if flash.is_snap { body.kick(flash.arm, flash.released) }
  }
}
