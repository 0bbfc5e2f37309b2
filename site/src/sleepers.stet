// The rooms to give light sleepers tonight, as a row of key tags.
import ./clock
import ./evidence { Doubt }
import ./inquiry
import ./refuges { Refuge, waking_level }
import ./store

const first_few = 4

live offers = refuges.advise(store.book, clock.tonight, inquiry.leader?.as_fitted() else [])

pub view LightSleepers() {
  var shows_all = false

  live shown = if @shows_all { @offers.size } else { min(@offers.size, first_few) }

  <section class="panel sleepers">
    <hgroup>
      <h2>"For light sleepers tonight"</h2>
      <p>
        "Under {waking_level} dB with all of tonight's sources running, never complained of, and not beside an unexplained complaint."
      </p>
    </hgroup>
    if inquiry.doubt is some(doubt) {
      <p class="alert warning">
        "{explain(doubt)}, so here every complaint counts as unexplained."
      </p>
    }
    if @offers.is_empty() {
      <p class="alert warning">"No room is safe for a light sleeper tonight."</p>
    } else {
      <ol>
        for offer in @offers[..@shown] key offer.room.number() { <KeyTag offer={offer}/> }
      </ol>
    }
    if @offers.size > first_few {
      <button class="link" on.click={@shows_all = not @shows_all}>
        if @shows_all { "Show the best {first_few}" } else { "Show all {@offers.size} rooms" }
      </button>
    }
  </section>
}

table explain(doubt: Doubt) -> Str {
  :poor_fit      => "The best explanation's fit is too poor to rely on"
  :nothing_quiet => "The best explanation can't be relied on until a room is confirmed quiet"
}

view KeyTag(offer: Refuge) {
  <li class.confirmed={offer.quiet_nights > 0}>
    <strong>"{offer.room.number()}"</strong>
    <span>
      if offer.quiet_nights == 0 {
        "Unconfirmed"
      } else {
        {offer.quiet_nights.with_noun("quiet night", "quiet nights")}
      }
    </span>
    <span>"{offer.decibels} dB"</span>
  </li>
}
