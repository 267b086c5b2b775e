import ../diving
import ../records
import ../results
import ../words
import ./celebration { Celebration }

// The part of the results that's about the dive.
pub view DiveLog() {
  if diving.dive.finish() is none { return }

  <section aria-label="The dive">
    <p id="outcome" class.complete={diving.dive.is_complete()}>{results.outcome(diving.dive)}</p>
    if diving.dive.is_complete() { <Celebration/> }
    <dl>
      for finish in diving.dive.counted_finishes() key finish.depth {
        <Figure name={finish.depth.label} points={finish.total}/>
      }
      if not diving.dive.is_practice() { <Figure name="Sum" points={diving.dive.sum()}/> }
      if records.best_dive.value is some(best) { <Figure name="Best dive" points={best}/> }
    </dl>
  </section>
}

view Figure(name: Str, points: Int) {
  <div class="figure"><dt>{name}</dt><dd>{words.points(points)}</dd></div>
}
