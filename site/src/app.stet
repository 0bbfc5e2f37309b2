import icons { Icon }
import widgets/toasts
import widgets/tooltips
import ./calendar
import ./drafting
import ./inquiry
import ./loose_ends { LooseEnds }
import ./readout { Readout }
import ./schedule { Schedule }
import ./sleepers { LightSleepers }
import ./source_form { SourceForm }
import ./store
import ./suspects { Suspects }
import ./toolbar { Toolbar }
import ./tower { Tower }
import ./verdict { Verdict }
import ./week { Week }

view Page() {
  <div class="page">
    <header class="masthead">
      <h1><Icon name={icons.audio_waveform}/>"Hotel Noise Finder"</h1>
    </header>
    <main>
      <Stage/>
      <div class="findings">
        if drafting.draft is some(draft) {
          <SourceForm key={draft.id} draft={draft}/>
        } else {
          <Verdict/>
          <Suspects/>
          if inquiry.complaints > 0 { <LooseEnds/> }
          <LightSleepers/>
        }
      </div>
      <Schedule/>
    </main>
    <toasts.ToastList/>
    <tooltips.Tooltips/>
  </div>
}

view Stage() {
  <section class="stage dark" aria-label="The hotel">
    <h2>"{store.book.hotel} " <small>"on the night of {calendar.name(calendar.night)}"</small></h2>
    <Week/>
    <Toolbar/>
    <Tower/>
    <Readout/>
  </section>
}
