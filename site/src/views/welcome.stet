import ../briefing
import ../diving
import ../keys
import ../records
import ../session
import ../words

pub view Welcome() {
  live depth = diving.dive.depth

  <section on.keydown={keys.spare_buttons(event, :welcome)}>
    if @depth is :twilight {
      <h1><small>"The "</small>"Big Gulp"<small>" Contest"</small></h1>
    } else {
      <h1 class="deep">{@depth.label}</h1>
    }
    <p class="lead">{briefing.news_at(@depth)}</p>
    <p id="target">{briefing.goal_of(diving.dive)}</p>
    if diving.dive.is_under_way() {
      <p id="warning">"You get one try. Leaving during the contest ends the dive."</p>
    }
    <button class="primary" autofocus on.click={session.start()}>"Start the contest"</button>
    if diving.dive.is_under_way() {
      <p id="sum" class="hint">"Your sum so far is {words.points(diving.dive.sum())}."</p>
    }
    if diving.to_resume is some(remembered) {
      <button
        id="resume"
        aria-label="Resume your dive"
        aria-describedby="remembered"
        on.click={session.resume_dive()}
      >
        "Resume your dive"
        <span id="remembered">{briefing.summary_of(remembered)}</span>
      </button>
    }
    if records.best_dive.value is some(best) {
      <p id="best-dive" class="hint">"Your best dive is {words.points(best)}."</p>
    }
    <Steps/>
    <p class="hint">"Scroll or pinch the sea to meet them up close."</p>
  </section>
}

pub view Steps() {
  <ol>
    <li>
      <b>"Filter."</b>
      " Your filter is your tail lamp: whatever it shows swims to you. Warm colors are food, and cool ones are junk."
    </li>
    <li>
      <b>"Don't dawdle."</b>
      " Rivals see the crowd move, and will come to steal it. Tap the sea to swim."
    </li>
    <li>
      <b>"Hold, then let go."</b>
      " You swallow everything in the outline: food, seawater, and the junk that your filter hid."
    </li>
  </ol>
}
