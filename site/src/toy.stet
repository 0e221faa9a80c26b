// The squid as a whole, which moves on in fixed ticks whatever the screen's frame rate.
import ./arm { tick_seconds }
import ./cloak { Arms, Cloak, Flash, Pushes, arm_count }
import ./holding { first_snaps_to }
import ./pose { Pose }
import ./rubber { Rubber }
import ./rules { follows_rules }
import ./swim { Swim }

pub const flare_ticks = 50

// A flash, for as long as it's on the screen.
pub data Flare { flash: Flash, tick: Int }

// Snaps that follow each other within this many ticks count as one pop.
const pop_ticks = 30

// An arm takes this long to swing out. A pop that came sooner would leap ahead of the camera.
const turning_ticks = 12

// A pop from rest, added up with any that began before the squid had stopped.
pub data Pop {
  rubber: Rubber = :classic,
  count: Int = 0,
  snaps: Int = 0,
  stored: Int = 0,
  released: Int = 0,
  meters: F64 = 0,
  // When the latest snap came.
  tick: Int = 0,
}

// The distance as it's shown, and as it's compared with a best.
pub fn Pop.tenths(self) -> Int { (@meters * 10).round().to_int_clamped() }

pub type Toy {
  pub readonly cloak: Cloak,
  pub readonly pushes: Pushes = cloak.no_pushes,
  pub readonly pose: Pose = Pose(),
  pub readonly swim: Swim = Swim(),
  // This has no snaps until there has been a pop.
  pub readonly pop: Pop = Pop {},
  pub readonly ticks: Int = 0,
  pub readonly flares: List<Flare> = [],
  pub readonly flash_count: Int = 0,
  // Whether "Pop now" has been pressed, and its snap is still to come.
  pub readonly is_hurried: Bool = false,
}
  claim every flare in @flares { 0 <= @ticks - flare.tick < flare_ticks }
  // The squid never moves with more energy than its snaps gave it, or than a hand put in.
  claim @swim.energy <= @cloak.released <= @cloak.work_done
  claim @pop.released <= @pop.stored
  // The glide that the pop figure measures is all paid for by the snaps that it counts.
  claim @swim.energy <= @pop.released
  // A pop is made in one rubber, from its first push to the end of its glide.
  claim every method { @cloak.rubber == old @cloak.rubber or is_at_rest(old self) }
  claim @swim.energy == 0 or @pop.rubber == @cloak.rubber
  // A press of "Pop now" is never kept for a later pop.
  claim not @is_hurried or @cloak.flipped_count() > 0

spec fn is_at_rest(squid: Toy) -> Bool {
  squid.pushes == [0; arm_count]
    and (every limb in squid.cloak.arms { limb is :normal(_) })
    and squid.swim.energy == 0
}

pub fn Toy.new(rubber: Rubber = :classic) -> Toy { Toy { cloak: Cloak(rubber: rubber) } }

pub fn Toy.is_held(self) -> Bool { cloak.is_held(@pushes) }

// Does nothing unless the squid is at rest.
pub fn Toy.change_rubber(edit self, rubber: Rubber) {
  claim @cloak.rubber == if is_at_rest(old self) { rubber } else { old @cloak.rubber }

  // It flips no arm, makes no flash and changes no energy.
  claim identical(self, Toy { ..old self, cloak: @cloak }) and @cloak.arms == old @cloak.arms
  claim @cloak.work_done == old @cloak.work_done and @cloak.released == old @cloak.released

  if @is_held() or @cloak.flipped_count() > 0 or @swim.energy > 0 { return }
  @cloak.change_rubber(rubber)
}

// Does nothing if every arm is normal.
pub fn Toy.hurry(edit self) {
  claim @is_hurried == any limb in @cloak.arms { limb is :flipped(_) }
  claim identical(self, Toy { ..old self, is_hurried: @is_hurried })

  @is_hurried = @cloak.flipped_count() > 0
}

// A hold isn't cut short, and a pop that's under way is left to finish, since either would change
// the size of a pop.
pub fn Toy.skips_wait(self, pushes: Pushes) -> Bool {
  claim result
    == (@is_hurried
      and pushes == [0; arm_count]
      and (@pop.snaps <= 0 or @ticks >= @pop.tick + 30)
      and every flare in @flares { @ticks >= flare.tick + 12 })
  claim terminates

  is_popping = @pop.snaps > 0 and @ticks - @pop.tick < pop_ticks
  is_turning = @flares.any(flare => @ticks - flare.tick < turning_ticks)
  @is_hurried and not cloak.is_held(pushes) and not is_popping and not is_turning
}

// A tick follows the rules, or else it stands for all the ticks of a wait, up to its first snap.
pub spec fn moves_arms(before: Toy, pushes: Pushes, after: Arms) -> Bool {
  if before.skips_wait(pushes) {
    first_snaps_to(before.cloak.rubber, before.cloak.arms, after)
  } else {
    follows_rules(before.cloak.rubber, before.cloak.arms, pushes, after)
  }
}

pub fn Toy.tick(edit self, pushes: Pushes) -> List<Flash> {
  claim @cloak.rubber == old @cloak.rubber
  claim moves_arms(old self, pushes, @cloak.arms) and @pushes == pushes
  claim @ticks == old @ticks + 1

  // A press lasts until the next snap, and no tick makes one up.
  claim @is_hurried == (old @is_hurried and not result.any(flash => flash.is_snap))

  // Each change puts exactly one new flash on the screen, and adds one to the count.
  claim every i in 0..arm_count {
    @flares.count(flare => flare.tick == @ticks and flare.flash.arm == i)
      == if cloak.has_changed(old @cloak, @cloak, i) { 1 } else { 0 }
  }

  claim @flash_count == old @flash_count + @flares.count(flare => flare.tick == @ticks)

  // An older flare stays as it is until it's half a second old, and the new ones are those
  // returned.
  claim @flares
    == (old @flares).filter(flare => @ticks - flare.tick < 50)
      + result.map(flash => Flare { flash, tick: @ticks })
  claim every flash in result {
    flash.is_snap == (old @cloak.arms)[flash.arm].is_flipped()
      and flash.released == (old @cloak.arms)[flash.arm].energy() * 9 / 10
  }

  // The squid is shot with all that this tick's snaps released and no more, less the water's drag.
  spec launched = old @swim.energy + result.sum(flash => flash.released)
  claim @swim.energy == max(launched - launched / 80 - 2, 0)

  // A snap from rest starts the pop figure afresh, and every snap is added to it.
  spec earlier = if old @swim.energy == 0 and result.any(flash => flash.is_snap) {
    Pop {}
  } else {
    old @pop
  }

  claim @pop.released == earlier.released + result.sum(flash => flash.released)
  claim @pop.stored == earlier.stored + result.sum(flash => flash.stored)

  // A glide that has just ended is still put down to the rubber that made it.
  claim if old @swim.energy > 0 { @pop.rubber == @cloak.rubber }

  if @skips_wait(pushes) {
    @cloak.skip_wait()
    @pose.settle(@cloak)
  }

  flashes = @cloak.tick(pushes)
  prove every i in 0..arm_count {
    if cloak.has_changed(old @cloak, @cloak, i) { flashes.any(flash => flash.arm == i) }
  }

  prove flashes.any(flash => flash.is_snap) or every i in 0..arm_count {
    if (old @cloak.arms)[i].is_flipped() { @cloak.arms[i].is_flipped() }
  }

  now = @ticks + 1
  @ticks = now
  @pushes = pushes
  @pose.tick(@cloak, pushes)
  @flares.retain(flare => now - flare.tick < flare_ticks)
  @flares.append(flashes.map(flash => Flare { flash, tick: now }))
  @flash_count += flashes.size
  if flashes.any(flash => flash.is_snap) {
    @is_hurried = false
    if @swim.energy == 0 { @pop = Pop { rubber: @cloak.rubber } }
  }

  launch(edit @swim, edit @pop, flashes, now)
  @pop.meters += @swim.meters_per_second() * tick_seconds
  @swim.tick()
  flashes
}

fn launch(edit body: Swim, edit pop: Pop, flashes: [Flash], now: Int) {
  proved require every flash in flashes { flash.is_snap or flash.stored == 0 }
  claim body.energy == old body.energy + flashes.sum(flash => flash.released)
  claim pop.released == old pop.released + flashes.sum(flash => flash.released)
  claim pop.stored == old pop.stored + flashes.sum(flash => flash.stored)
  claim if old pop.released <= old pop.stored { pop.released <= pop.stored }

  for flash in flashes {
    if not flash.is_snap { continue }
    body.kick(flash.arm, flash.released)
    if pop.snaps == 0 or now - pop.tick > pop_ticks { pop.count += 1 }
    pop.snaps += 1
    pop.stored += flash.stored
    pop.released += flash.released
    pop.tick = now
  }
}
