import widgets/toasts
import widgets/tooltips
import ./views/mixer { Mixer }
import ./views/scoreboard { Scoreboard }
import ./views/sharing { Arrival }
import ./views/study { Study }

view Page() {
  <header class="masthead">
    <h1>"Blending Weather Forecasts"</h1>
    <p>"Five models, one made-up year. Can your mix beat them all?"</p>
  </header>
  <main class="desk">
    <Scoreboard/>
    <Mixer/>
    <Study/>
  </main>
  <Arrival/>
  <toasts.ToastList/>
  <tooltips.Tooltips/>
}
