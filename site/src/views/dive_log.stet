import ../results
import ../session
import ../words
import ./celebration { Celebration }

// The part of the results that's about the dive.
pub view DiveLog() {
  if session.descent.finish() is none { return }

  <section aria-label="The dive">
    <p id="outcome" class.complete={session.descent.is_complete()}>
      {results.outcome(session.descent)}
    </p>
    if session.descent.is_complete() { <Celebration/> }
    <dl>
      for leg in session.descent.legs() key leg.depth {
        <Figure name={leg.depth.label} points={leg.total}/>
      }
      if not session.descent.is_practice() { <Figure name="Sum" points={session.descent.sum()}/> }
      if session.best_dive.value is some(best) { <Figure name="Best dive" points={best}/> }
    </dl>
  </section>
}

view Figure(name: Str, points: Int) {
  <div class="figure"><dt>{name}</dt><dd>{words.points(points)}</dd></div>
}
