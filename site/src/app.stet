import icons { Icon }
import ./calendar
import ./store
import ./tower { Tower }

view Page() {
  <div class="page">
    <header class="masthead">
      <h1><Icon name={icons.audio_waveform}/>"Hotel Noise Finder"</h1>
    </header>
    <main>
      <section class="stage dark" aria-label="The hotel">
        <h2>"{store.book.hotel} " <small>{calendar.name(calendar.night)}</small></h2>
        <Tower/>
      </section>
    </main>
  </div>
}
