import ../frames
import ../keys
import ../lamp
import ../rules/census { Bar, levels_per_bar }
import ../rules/filter { Trait }
import ../rules/species { Span, top_level }

pub view TraitSlider(kind: Trait) {
  live span = lamp.setting.span(kind)

  <div id="trait-{kind.name}" class="trait" on.keydown={keys.keep_arrows(event)}>
    <h3>{kind.label}</h3>
    <output>"{@span.low}–{@span.high}"</output>
    <div class="track">
      <Histogram bars={frames.counts.histograms[Int(kind)]} span={@span}/>
      <lamp.Slider kind={kind}/>
    </div>
    <small><span>{kind.least}</span><span>{kind.most}</span></small>
  </div>
}

view Histogram(bars: [Bar], span: Span) {
  tallest = F64(max(bars.map(bar => bar.food + bar.junk).max() else 0, 1))

  <svg viewBox="0 0 {top_level + 1} 1" preserveAspectRatio="none" aria-hidden="true">
    for index, bar in bars key index {
      first = index * levels_per_bar
      (food, junk) = (F64(bar.food) / tallest, F64(bar.junk) / tallest)
      <g class.outside={first > span.high or first + levels_per_bar <= span.low}>
        <rect class="food" x={first} width="3.4" y={1.0 - food} height={food}/>
        <rect class="junk" x={first} width="3.4" y={1.0 - food - junk} height={junk}/>
      </g>
    }
  </svg>
}
