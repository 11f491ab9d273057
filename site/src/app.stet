// A melody ear trainer. The rules are in rules/, and the drawings in views/.
import icons { Icon }
import ./speaker { Speaker, WebAudio }
import ./views/practice { Practice }

with Speaker = WebAudio {}

view Page() {
  <div class="page">
    <header class="masthead">
      <h1><Icon name={icons.ear}/>"Play Back the Tune"</h1>
    </header>
    <main><Practice/></main>
  </div>
}
