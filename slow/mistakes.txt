# Each mistake has a title, its file, the right text, the wrong text, and the check that should fail.

# These five are of the kinds that got past the first tests.

figures: the chart's costs lose their sign
site/src/chart.stet
- words.change(@sign * @points(haul))
+ words.change(@points(haul))
stet test site/src/chart.tests

histograms: every slider has the one for size
site/src/views/trait_slider.stet
- histograms[Int(kind)]
+ histograms[0]
stet test site/src/lamp.tests --only histogram

panning: a drag doesn't move the camera
site/src/input.stet
- if not @hands.is_holding_sea() {
+ if @hands.is_holding_sea() {
stet test site/src/draw/picture.tests --only pans

keys: W swims down
site/src/keys.stet
- "KeyW"    => :up
+ "KeyW"    => :down
stet test site/src/draw/picture.tests --only corner

ghost: it lingers into the next contest
site/src/explorer.stet
- (@ghost, @tried, @best) = (first_ghost, none, none)
+ (@ghost, @best) = (first_ghost, none)
stet test site/src/session.tests --only afresh

# These break rules that are proved.

engine: a frame of no time drops its orders
site/src/engine.stet
- 0..max(ms, 1) by
+ 0..ms by
stet prove Engine.advance

engine: a long frame loses time
site/src/engine.stet
- min(ms - done, longest_step_ms)
+ min(ms - done, 249)
stet prove Engine.advance

engine: the lamp isn't the filter
site/src/engine.stet
- advance(orders, filter,
+ advance(orders, filter.ignoring(:glow),
stet prove Engine.advance

page: the film ignores part of the filter
site/src/frames.stet
- draw_animals(engine, @now, filter,
+ draw_animals(engine, @now, filter.ignoring(:glow),
stet prove run_frame

gulp: the animals move before the jaws shut
site/src/rules/contest.stet
-   @obey(0, orders, ms)
+   @move_animals(@sea.lamp(Vector {}, filter), 1); @obey(0, orders, ms)
stet prove Contest.play

gulp: the outline is smaller than the one drawn
site/src/rules/contest.stet
- @sea.gulp(entrant.who, mouth)
+ @sea.gulp(entrant.who, { var less = mouth; less.radius = max(less.radius - 1, 20); less })
stet prove Contest.obey

gulp: letting go of a very long hold does nothing
site/src/rules/eel.stet
- and held_ms >= shortest_hold_ms
+ and 59_950 > held_ms >= shortest_hold_ms
stet prove Contest.obey

rivals: a situation tells how many gulps the player has had
site/src/rules/contest.stet
-     gulps_taken: taken,
+     gulps_taken: max(taken, gulps_taken(@sea.gulps, :you)),
stet prove Contest.move_rival

rivals: a charge heads for the player
site/src/rules/contest.stet
-   situation = @situation(seat, ms)
+   situation = @situation(seat, ms); spot = @entrants[0].eel.position; if edit @entrants[seat].rival is some(spy) { spy.hunch = spot }
stet prove Contest.move_rival

lamp: it's on a rival's tail
site/src/rules/contest.stet
- @sea.lamp(@entrants[0]
+ @sea.lamp(@entrants[1]
stet prove Contest.play

worth: food is divided by 399
site/src/rules/animal.stet
- Int(@richness) / 400
+ Int(@richness) / 399
stet prove Traits.food

counts: jellies are counted as fireworms
site/src/rules/mouth.stet
- @counts[Int(traits.species)] += 1
+ @counts[min(Int(traits.species), 6)] += 1
stet prove Mouth.appraise

total: a very bad gulp is forgiven
site/src/rules/standings.stet
- total += gulp.haul.score()
+ total += max(gulp.haul.score(), -9000)
stet prove total_of

scene: the player is told of the first gulp, whoever took it
site/src/scene.stet
- { @gulps[meal.gulp] }
+ { @gulps[min(meal.gulp, 0)] }
stet prove Engine.scene

meal: it has the wrong number
site/src/rules/contest.stet
- Meal { gulp: @sea.gulps.size,
+ Meal { gulp: gulps_taken(@sea.gulps, entrant.who),
stet prove Contest.obey

rivals: one reads its meal's number
site/src/rules/rival.stet
-     self = Rival { temper: @temper }
+     self = Rival { temper: @temper, is_charging: eel.jaw is :digesting(meal) and meal.gulp > 9 }
stet prove site/src/rules/fair_play.stet

ghost: the engine appraises a smaller mouth than the one drawn
site/src/engine.stet
-   ghost.appraise(
+   Mouth { ..ghost, radius: min(ghost.radius, 190) }.appraise(
stet prove Engine.appraise

late: a rival leaves too little time for its last gulps
site/src/rules/rival.stet
- = digest_ms + longest_step_ms
+ = digest_ms
stet prove site/src/rules/punctuality.stet

# These break rules that are only tested.

outline: a big mouth misses its lowest sliver
site/src/rules/mouth.stet
- <= F64(@radius * @radius)
+ <= F64(@radius * @radius) and offset.y < 195.0
stet test site/src/rules/sea.tests

rivals: Morag gets no arrow
site/src/draw/arrows.stet
- if rival.suspicion < 0.15 or
+ if rival.suspicion < 0.15 or entrant.who is :morag or
stet test site/src/draw/picture.tests --only arrow

rivals: Barrel gets no arrow
site/src/draw/arrows.stet
- if rival.suspicion < 0.15 or
+ if rival.suspicion < 0.15 or entrant.who is :barrel or
stet test site/src/draw/picture.tests --only arrow

outline: its edge is outside
site/src/rules/mouth.stet
- offset.dot(offset) <= F64
+ offset.dot(offset) < F64
stet test site/src/rules

lure: idle swimming gives richness away
site/src/rules/swimming.stet
- animal.traits.species.pace, step.clock
+ animal.traits.species.pace + F64(animal.traits.richness) / 999.0, step.clock
stet test site/src/rules

lure: the lamp repels
site/src/rules/swimming.stet
- wanted += lured_velocity
+ wanted -= lured_velocity
stet test site/src/rules

sightings: rivals see the eaten
site/src/rules/lookout.stet
- { animal.motion } else { none }
+ { animal.motion } else { Motion { position: animal.motion.position } }
stet test site/src/rules

scene: it freezes before the last gulp is swallowed
site/src/scene.stet
- @entrants.all(entrant => entrant.eel.jaw is :shut)
+ @entrants.any(entrant => entrant.eel.jaw is :shut)
stet test site/src/scene.tests

belly: every catch goes to the player's
site/src/light/swallowing.stet
- contest.entrants[Int(gulp.eater)].eel
+ contest.entrants[0].eel
stet test site/src/light/exposure.tests

scoreboard: every eel has the player's pips
site/src/views/scoreboard.stet
- frames.now.gulps_left(who)
+ frames.now.gulps_left(:you)
stet test site/src/commentary.tests --only figures

pouch: it hides nothing
site/src/light/exposure.stet
- if filter.shows(animal.traits) and not is_behind(pouches, animal) {
+ if filter.shows(animal.traits) {
stet test site/src/light/exposure.tests

film: a frozen sea isn't filmed again for a new filter
site/src/draw/picture.stet
- if @filmed != (scene, filter, lens) {
+ if @filmed?.0 != scene or @filmed?.2 != lens {
stet test site/src/draw/picture.tests --only frozen

words: the canvas paints none
site/src/draw/shapes.stet
- pen.fill_text(text,
+ pen.fill_text("",
stet test site/src/draw/catch_chart.tests --only score

words: only a rival's chart has a legend
site/src/draw/catch_chart.stet
- is :you { legend_of
+ is not :you { legend_of
stet test site/src/draw/catch_chart.tests --only score

words: the middle of a chart gives its food
site/src/draw/catch_chart.stet
- label(pen, words.change(gulp.haul.score()),
+ label(pen, words.change(gulp.haul.food),
stet test site/src/draw/catch_chart.tests --only score

late: the helm expects the bell a frame late
site/src/frames.stet
- @now.ms_left() - ms)
+ @now.ms_left())
stet test site/src/input.tests --only bell

drift: a wide-open lamp is noticed
site/src/rules/lookout.stet
- 0.35 * count + 11.0 * count.sqrt()
+ 0.2 * count
stet test site/src/draw/arrows.tests --only dark

# These break the dive's rules.

dive: a failed depth can be left behind
site/src/rules/dive.stet
- if @has_passed() { @depth.below() }
+ if @finish() is not none { @depth.below() }
stet prove site/src/rules/dive.stet

dive: a second bell counts again
site/src/rules/dive.stet
- if @finish() is none { @finishes.push
+ if @finishes.size < 3 { @finishes.push
stet prove site/src/rules/dive.stet

dive: practice sets the best dive
site/src/rules/dive.stet
- if @is_practice() { [] } else { @finishes }
+ if @top is :abyss { [] } else { @finishes }
stet prove site/src/rules/dive.stet

dive: Same sea tries a depth of the dive again
site/src/session.stet
-   diving.begin_at(depth)
+   if depth is :twilight { diving.begin_at(depth) }
stet test site/src/diving.tests --only failure

dive: a mimic can stray into another food's clean filter
site/src/rules/shoals.stet
- if not foods.any(food =>
+ if not foods[1..].any(food =>
stet prove site/src/rules/shoals.stet

dive: the page offers the clean filters of another sea
site/src/session.stet
- Mimicry.of(@round.seed,
+ Mimicry.of(@round.number,
stet test site/src/diving.tests --only offers

dive: the Abyss has the Twilight's rivals
site/src/engine.stet
- depth: depth)), depth: depth)
+ depth: depth)))
stet test site/src/engine.tests --only Abyss

dive: names lie on each other
site/src/draw/markers.stet
- if not is_crowded and
+ if (not is_crowded or others.size == 1) and
stet test site/src/draw/markers.tests

# These break the rules of a remembered dive.

resume: practice is remembered
site/src/rules/dive.stet
- if @is_practice() or @next_depth() is none { return self }
+ if @next_depth() is none { return self }
stet prove site/src/rules/dive.stet

resume: a start takes any dive that's remembered
site/src/remembered.stet
- (saved) == own and forget()
+ (saved)?.seed == own.seed and forget()
stet prove use_up

resume: a start that got nothing is part of the dive
site/src/rules/dive.stet
- if @has_lapsed(taken) {
+ if taken is not none and @has_lapsed(taken) {
stet prove site/src/rules/dive.stet

resume: every pass has the same id
site/src/diving.stet
- page.uuid()
+ page.uuid().first_bytes(0)
stet test site/src/tries.tests --only replaced

resume: another sea's address resumes the dive
site/src/rules/dive.stet
- some(dive) if seed == dive.seed and depth
+ some(dive) if seed is not none and depth
stet prove site/src/rules/dive.stet

resume: the dive goes on in the sea that was on the page
site/src/session.stet
- wait_for_start(remembered.seed)
+ wait_for_start(@round.seed)
stet test site/src/resuming.tests --only animals

resume: the focus is lost with the button
site/src/app.stet
- key={(session.round.number, session.screen)}
+ key={session.screen}
stet test site/src/resuming.tests --only keys

resume: a save that fails leaves the older dive
site/src/remembered.stet
- if not is_saved { _ = forget() }
+ if is_saved and passed.seed < 0 { _ = forget() }
stet prove save

alone: practice uses up the try of the dive that's waiting
site/src/diving.stet
- is_taken = waiting.remembered is some(own) and
+ is_taken = remembered.dive is some(own) and
stet prove after_start

alone: a dive's end forgets whichever dive is remembered
site/src/diving.stet
-   passed = played.as_remembered(
+   if played.is_complete() { _ = Storage.set(:local, "dive", none) }; passed = played.as_remembered(
stet prove after_bell
