import widgets/toasts
import widgets/tooltips
import ./views/masthead { Masthead }
import ./views/mixer { Mixer }
import ./views/scoreboard { Scoreboard }
import ./views/sharing { Arrival }
import ./views/study { Study }

view Page() {
  <Masthead/>
  <main class="desk">
    <Scoreboard/>
    <Mixer/>
    <Study/>
  </main>
  <Arrival/>
  <toasts.ToastList/>
  <tooltips.Tooltips/>
}
