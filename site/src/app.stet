// The page: it steps the game 60 times a second, and draws it on each frame.
import browser
import gpu
import graphics
import widgets/toasts
import ./best
import ./card { CardDialog }
import ./game { Game }
import ./hud { BayArrow, Hud }
import ./presses { Picture }
import ./readout { Arrow, Card, Edge, Readout, arrow_for, card_for, park_edge_for }
import ./sim/lot { tick }
import ./sim/review { Review }
import ./sim/world { first_seed }

// Nothing is stored but the best total.
claim never uses Storage.set except [best.beat]

// What's being played. Any change starts a new game, so `jobs_taken` tells one job from the next.
data Outing { lot_seed: u32 = first_seed, is_on_job: Bool = false, jobs_taken: Int = 0 }

// What the latest frame shows over its picture. "Park it" is at `park_edge`, while it shows.
data Overlay { readout: Readout, arrow: Arrow?, can_park: Bool, park_edge: Edge }

var screen: HTMLCanvasElement? = none
var has_gpu: Bool? = none
var outing = Outing {}
var overlay: Overlay? = none
var card: Card? = none

// A browser may take its GPU away, as after a long sleep, and then have none for a while.
task find_gpu {
  loop {
    @has_gpu = await gpu.start()
    if @has_gpu == true {
      await gpu.lost()
      @has_gpu = none
    }

    await sleep(2s)
  }
}

// The game only pauses while there's no GPU, so the craters are still there when it's back.
task play {
  run while @screen is some(canvas)
  restart on @outing

  var game = if @outing.is_on_job { Game.for_job() } else { Game(@outing.lot_seed) }
  var last_frame = await Window.next_frame(), unspent = tick / 4
  loop {
    now = await Window.next_frame()
    gap = F32(now - replace(edit last_frame, now)) / 1000
    should_park = presses.take_park_request()
    if @has_gpu != true { continue }
    graphics.resize_to_display(canvas, most_pixels: 3_000_000)
    game.aspect = F32(max(canvas.width, 1)) / F32(max(canvas.height, 1))

    // "Next shift" only takes the card away, since the game is this task's own.
    if @card is none { game.start_next_shift() }
    if should_park { advance(edit game, (edit moved) => moved.park()) }

    // Steps are all the same length. A hidden tab gets no frames, so the gap is limited.
    unspent = min(unspent + gap, 4.25 * tick)
    while unspent >= tick {
      advance(edit game, (edit moved) => moved.step(presses.controls.input(moved.frame())))
      unspent -= tick
    }

    game.draw(canvas)
    presses.aim_at(canvas, game)
    @overlay = overlay_for(game)
  }
}

fn overlay_for(game: Game) -> Overlay {
  Overlay {
    readout: Readout(game.world, job: game.job),
    arrow: if game.job is none { none } else { arrow_for(game.world, game.frame()) },
    can_park: game.can_park(),
    park_edge: park_edge_for(game.world.arriving().ship),
  }
}

// Moves the game on, and tells of an arrival that this ends.
fn advance(edit game: Game, move: fn(edit Game)) {
  reviewed = game.world.reviewed
  move(edit game)
  review = game.world.review_since(reviewed) else return
  if game.is_stopped() and game.job is some(job) {
    @card = card_for(job, is_new_best: best.submit(job))
  } else {
    announce(review)
  }

  presses.end_arrival()
}

fn announce(review: Review) {
  kind: toasts.Kind = match review.outcome {
    :parked(_) => if review.is_players { :success } else { :info }
    :wrecked | :gave_up => :warning
  }

  toasts.show(review.summary(), kind: kind)
}

fn open_new_lot() {
  @outing.lot_seed = @outing.lot_seed +% u32(1 + Random.below(1_000_000))
  @outing.is_on_job = false
  return_to_lot()
}

fn take_job() {
  @outing.is_on_job = true
  @outing.jobs_taken += 1
  presses.let_go_of_ship()
  return_to_lot()
}

fn return_to_lot() {
  @card = none
  presses.focus_picture()
}

view Page() {
  <main
    class="dark"
    on.keydown={presses.key_down(event)}
    on.keydown.enter={presses.enter_down(event, () => presses.request_park())}
    on.keyup={presses.key_up(event)}
    on.pointerup={presses.pointer_up(event)}
  >
    <Picture
      role="img"
      aria-label="Saucers parking on a dusty moon, which is cut away to show its colored layers of soil."
      on.mount={@screen = element}
    />
    if @has_gpu == false {
      <p class="no-gpu">"This page needs WebGPU."</p>
    } else if @overlay is some(overlay) {
      <Hud
        readout={overlay.readout}
        best={best.best}
        can_park={overlay.can_park}
        park_edge={overlay.park_edge}
        on.take_job={take_job()}
        on.new_lot={open_new_lot()}
        on.quit={open_new_lot()}
        on.park={presses.request_park()}
      />
      if overlay.arrow is some(arrow) { <BayArrow arrow={arrow}/> }
    }
    // A toast would lie over the card, which has its review anyway.
    if @card is some(card) {
      <CardDialog
        card={card}
        on.next_shift={return_to_lot()}
        on.try_again={take_job()}
        on.leave={open_new_lot()}
      />
    } else {
      <toasts.ToastList/>
    }
  </main>
}
