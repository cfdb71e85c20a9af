// One lot, with the camera that watches it, and any job that's being worked on it.
import browser
import shading { Camera2d }
import ./draw/camera { Camera }
import ./draw/scene { Scene }
import ./sim/job { Job }
import ./sim/ship { Command }
import ./sim/visitor { Input }
import ./sim/world { World }

// The world takes this many steps before it's shown, so that the first frame has an engine burning.
const head_start = 60

// "Park it" skips at most this many steps, which is twice the usual wait. A ship that has tipped
// off its feet may never be parked.
const longest_skip = 8 * 60

// `job` is none in free play, and `aspect` is the window's width over its height.
pub type Game {
  pub readonly world: World,
  pub readonly job: Job? = none,
  pub aspect: F32 = 1.6,
  camera: Camera,
  scene: Scene,
}
  // A job's total is the stars of the player's own landings on its lot.
  claim if @job is some(job) { job.earned() == @world.player_stars }
  // Each arrival that has ended has used one turn.
  claim if @job is some(job) { 6 * job.earlier.size + job.reviews.size == @world.reviewed }

pub fn Game.new(seed: u32) -> Game {
  var world = World(seed)
  for _ in 0..head_start { world.step(:idle) }
  Game { camera: Camera(world), scene: Scene(world), world }
}

pub fn Game.for_job() -> Game {
  world = World.for_job()
  Game { camera: Camera(world), scene: Scene(world), world, job: Job() }
}

// The part of the world that the window shows.
pub fn Game.frame(self) -> Camera2d { @camera.frame(@aspect) }

// Whether a shift or the job has ended, so that the lot stands still.
pub fn Game.is_stopped(self) -> Bool { @job is some(job) and job.verdict() is not none }

pub fn Game.step(edit self, input: Input) {
  claim if (old @job) is some(job) and job.verdict() is not none { identical(self, old self) }

  if @is_stopped() { return }
  reviewed = @world.reviewed
  @world.step(input)
  @camera.follow(@world)
  review = @world.review_since(reviewed) else return
  if edit @job is some(job) { job.record(review) }
}

// Whether the player has a ship down on the lot, with only the wait between it and its review.
pub fn Game.can_park(self) -> Bool {
  @world.arriving().is_flown_by_player() and @world.arriving().ship.is_down(@world.lot)
}

// Cuts the engine, and takes the wait's steps all at once. Leaving them out would spare the
// neighbors the spray that's still in the air, and so win stars that waiting doesn't.
pub fn Game.park(edit self) {
  // One press ends one arrival at most, which the type's claim makes one turn of a job.
  claim 0 <= @world.reviewed - (old @world).reviewed <= 1

  // It changes nothing if the ship is the autopilot's, in the air or a wreck.
  spec guest = (old @world).arriving()
  spec is_in_air = guest.ship.has_feet_above(0.02, (old @world).lot)
  claim if not guest.is_flown_by_player() or is_in_air or guest.ship.strain >= 1 {
    identical(self, old self)
  }

  // The world takes only ordinary steps, with no thrust and no steering.
  claim before World.step(_, input) { input == :keys(Command { thrust: 0, steer: 0 }) }

  if not @can_park() { return }
  (reviewed, camera) = (@world.reviewed, @camera)
  for _ in 0..longest_skip {
    invariant @world.reviewed == reviewed

    @step(:keys(Command {}))
    if @world.reviewed > reviewed { break }
  }

  // The camera goes on from where it was, so that the picture doesn't jump.
  @camera = camera
}

// It does nothing unless a shift has just been done.
pub fn Game.start_next_shift(edit self) {
  claim identical(@world, old @world)

  if edit @job is some(job) { job.start_next_shift() }
}

pub fn Game.draw(self, canvas: HTMLCanvasElement) { @scene.draw(canvas, @world, @frame()) }
