import ./player
import ./speaker { Speaker, WebSpeaker }
import ./town_map { TownMap }

with Speaker = WebSpeaker {}

view Page() {
  <main class="dark">
    <button class="primary" on.click={player.toggle()}>
      if player.is_playing { "Pause" } else { "Play" }
    </button>
    <TownMap/>
  </main>
}
