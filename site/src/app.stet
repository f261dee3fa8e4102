import widgets/toasts
import widgets/tooltips
import ./route_panel { RoutePanel }
import ./score_view { ScoreView }
import ./speaker { Speaker, WebSpeaker }
import ./toolbar { Toolbar }
import ./town_map { TownMap }

with Speaker = WebSpeaker {}

view Page() {
  <main class="dark">
    <Toolbar/>
    <div class="stage"><TownMap/></div>
    <RoutePanel/>
    <ScoreView/>
    <toasts.ToastList/>
    <tooltips.Tooltips/>
  </main>
}
