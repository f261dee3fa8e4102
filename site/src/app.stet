import ./player
import ./route_panel { RoutePanel }
import ./score_view { ScoreView }
import ./speaker { Speaker, WebSpeaker }
import ./town_map { TownMap }

with Speaker = WebSpeaker {}

view Page() {
  <main class="dark">
    <header>
      <button class="primary" on.click={player.toggle()}>
        if player.is_playing { "Pause" } else { "Play" }
      </button>
    </header>
    <div class="stage"><TownMap/></div>
    <RoutePanel/>
    <ScoreView/>
  </main>
}
