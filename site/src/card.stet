// The card that the lot stands still behind, when a shift or the job ends.
import icons { Icon }
import widgets/dialog
import ./presses { Button }
import ./readout { Card }
import ./sim/job { Verdict, wreck_limit }
import ./sim/review { out_of_three }
import ./sim/shifts { ships_per_shift }

table title_for(verdict: Verdict) -> Str {
  :shift_done                         => "Shift done"
  :short_of_quota or :too_many_wrecks => "You're fired"
  :valet_of_the_month                 => "Valet of the month"
}

table reason_for(verdict: Verdict) -> Str {
  :shift_done         => "You met the quota."
  :short_of_quota     => "You missed the quota."
  :too_many_wrecks    => "Three ships were wrecked."
  :valet_of_the_month => "You met all five quotas."
}

table icon_for(verdict: Verdict) -> icons.Drawing {
  :shift_done                         => icons.badge_check
  :short_of_quota or :too_many_wrecks => icons.door_open
  :valet_of_the_month                 => icons.trophy
}

pub view CardDialog(card: Card, on.next_shift, on.try_again, on.leave) {
  fn go_on() {
    if card.verdict == :shift_done { on.next_shift() } else { on.try_again() }
  }

  progress = card.progress

  // The card needs an answer, so Escape does nothing.
  <dialog.AlertDialog
    class="verdict {card.verdict.name}"
    aria-labelledby="verdict"
    on.close={}
    on.keydown.enter={presses.enter_down(event, () => go_on())}
  >
    if card.verdict == :valet_of_the_month { <Confetti/> }
    <div class="sheet">
      <hgroup>
        <span class="emblem"><Icon name={icon_for(card.verdict)}/></span>
        <p class="when">"Shift {progress.shift} · Ship {progress.turn} of {ships_per_shift}"</p>
        <h2 id="verdict">{title_for(card.verdict)}</h2>
        <p class="reason">{reason_for(card.verdict)}</p>
        if card.is_new_best { <p class="new-best">"New best!"</p> }
      </hgroup>
      <ol>
        for turn, entry in card.entries key turn {
          <li>
            <span
              class="earned"
              class.none={entry.stars == 0}
              role="img"
              aria-label={entry.stars.with_noun("star", "stars")}
            >
              {out_of_three(entry.stars)}
            </span>
            <span>" {entry.text}"</span>
          </li>
        }
      </ol>
      <dl>
        <div class="quota"><dt>"Stars"</dt><dd>"{progress.stars} of {progress.quota}"</dd></div>
        <div class="wrecks"><dt>"Wrecks"</dt><dd>"{progress.wrecks} of {wreck_limit}"</dd></div>
        <div class="total"><dt>"Total"</dt><dd>"{card.total}"</dd></div>
      </dl>
      <div class="choices">
        <Button kind={:card_button} class="first" autofocus on.choose={go_on()}>
          if card.verdict == :shift_done { "Next shift" } else { "Try again" }
        </Button>
        <Button kind={:card_button} on.choose={on.leave()}>
          if card.verdict == :shift_done { "Quit" } else { "Free play" }
        </Button>
      </div>
    </div>
  </dialog.AlertDialog>
}

// The steps are chosen so that the pieces look scattered.
view Confetti() {
  <div class="confetti" aria-hidden="true">
    for piece in 0..60 {
      <span
        style.left="{piece * 37 % 100}%"
        style.animation-delay="{piece * 43 % 60 * 40}ms"
        style.animation-duration="{2400 + piece * 7 % 11 * 160}ms"
      ></span>
    }
  </div>
}
