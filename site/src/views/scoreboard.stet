import icons { Icon }
import ../colors
import ../frames
import ../rules/contest { gulps_each }
import ../rules/contestant { Contestant }
import ../rules/standings
import ../session
import ../speaker
import ../words
import ./depth_line { DepthLine }

pub view Scoreboard() {
  live seconds = frames.now.seconds_left()

  <header>
    <p role="timer" aria-label="Seconds left" class.urgent={0 < @seconds <= 10}>"{@seconds}"</p>
    <ul aria-label="Scores">
      for who in Contestant.all { <Score who={who}/> }
    </ul>
    <div id="depth"><DepthLine/></div>
    <div class="tools">
      <button
        class="ghost icon"
        aria-label={if speaker.is_muted.value { "Unmute" } else { "Mute" }}
        on.click={speaker.toggle()}
      >
        <Icon name={if speaker.is_muted.value { icons.volume_x } else { icons.volume_2 }}/>
      </button>
      <button class="ghost icon" aria-label="Pause and help" on.click={session.pause()}>
        <Icon name={icons.circle_help}/>
      </button>
    </div>
  </header>
}

view Score(who: Contestant) {
  live left = frames.now.gulps_left(who)
  color = colors.of_eel(who)

  <li class="score" style.color="{color.for_style()}">
    <span>{who.label}</span>
    <span class="pips" role="img" aria-label="{@left.with_noun("gulp", "gulps")} left">
      for pip in 0..gulps_each { <i class.spent={pip >= @left}></i> }
    </span>
    <strong>{words.points(standings.total_of(frames.now.gulps, who))}</strong>
  </li>
}
