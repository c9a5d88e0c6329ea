import widgets/tooltips
import ./views/timeline { Timeline }

view Page() {
  <main class="page">
    <header class="bar">
      <hgroup>
        <h1>
          <span class="tone-run">"Run "</span>
          <span class="tone-walk">"Walk "</span>
          "Playlist Fitter"
        </h1>
        <p>"Let the music tell you when to run, when to walk and when to turn for home."</p>
      </hgroup>
    </header>
    <section class="panel stack" aria-label="Intervals and music">
      <Timeline/>
    </section>
    <tooltips.Tooltips/>
  </main>
}
