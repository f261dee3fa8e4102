// Green Wave Groove: music that's composed by timing traffic lights.
import widgets/toasts
import widgets/tooltips
import ./commands
import ./guide { Coach, Help }
import ./route_panel { RoutePanel }
import ./score_view { ScoreView }
import ./section_strip { SectionStrip }
import ./share_menu { RecordingProgress }
import ./sound_card { SoundCard, WebSoundCard }
import ./speaker { Speaker, WebSpeaker }
import ./toolbar { Toolbar }
import ./town_map { TownMap }

with SoundCard = WebSoundCard {}, Speaker = WebSpeaker {}

// Every live note goes through `schedule`, which checks that the audio clock is running.
claim never uses SoundCard.play except [speaker.schedule]

view Page() {
  <main class="dark" on.keydown={commands.press(event)}>
    <Toolbar/>
    <div class="stage"><TownMap/><Coach/></div>
    <SectionStrip/>
    <RoutePanel/>
    <ScoreView/>
    <RecordingProgress/>
    <Help/>
    <toasts.ToastList/>
    <tooltips.Tooltips/>
  </main>
}
