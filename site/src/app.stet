import icons { Icon }
import widgets/dialog
import widgets/toasts
import widgets/tooltips
import ./calendar
import ./case_menu { CaseMenu }
import ./drafting
import ./gestures
import ./help { Help }
import ./inquiry
import ./keys
import ./loose_ends { LooseEnds }
import ./ranking_panel { RankingPanel }
import ./readout { Readout }
import ./rescue { UnreadableWarning }
import ./schedule { Schedule }
import ./sleepers { LightSleepers }
import ./source_form { SourceForm }
import ./store
import ./toolbar { Toolbar }
import ./tower { Tower }
import ./verdict { Verdict }
import ./week { Week }

view Page() {
  <div
    class="page"
    on.pointerdown={gestures.press_page(event)}
    on.pointerup={gestures.lift_from_page(event)}
    on.keydown={
      gestures.press_key_in_page(event)
      keys.press(event)
    }
  >
    <header class="masthead">
      <h1><Icon name={icons.audio_waveform}/>"Hotel Noise Finder"</h1>
      <div class="actions"><CaseMenu/><Help/></div>
    </header>
    <UnreadableWarning/>
    if store.is_unsaved {
      <p class="alert danger unsaved" role="alert">
        "Your changes couldn't be saved in this browser, which may be full. Save a file before you leave this page."
      </p>
    }
    <main>
      <Stage/>
      // This takes the focus when the form closes.
      <div class="findings" tabindex="-1">
        if drafting.draft is some(draft) {
          <SourceForm key={draft.original?.id} draft={draft}/>
        } else {
          <Verdict/>
          <RankingPanel/>
          if inquiry.complaints > 0 { <LooseEnds/> }
          <LightSleepers/>
        }
      </div>
      <Schedule/>
    </main>
    <dialog.ConfirmDialog/>
    <toasts.ToastList on.pointerdown={gestures.press_toast()}/>
    <tooltips.Tooltips/>
  </div>
}

view Stage() {
  <section class="stage dark" aria-label="The hotel">
    <header>
      <h2>
        "{store.book.hotel} " <small>"on the night of {calendar.name(calendar.night)}"</small>
      </h2>
      if store.book.is_example { <p>"An example: guests on three floors report a hum."</p> }
    </header>
    <Week/>
    <Toolbar/>
    <Tower/>
    <Readout/>
  </section>
}
