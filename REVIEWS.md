# Reviews

## 2027-01-08, at 455266c

I played the built page in headless Chromium with a mouse, fingers and keys, mostly with its frames sped up. Totals vary a little from run to run.

I tried a whole dive; reloads, Back and two tabs; storage that was full, blocked or nonsense; odd addresses, and sea numbers that were negative or over 2^53; four opening screens at 15 sizes; double taps on Resume your dive and Dive deeper; holds through a pause, the bell and a phone's turning; a pinch from one point; and windows from 1×1 to 3840×2160. Below the page, 316 one-slider searches in seas 30 to 35, at every depth, each drew all three arrows in time. Nothing panicked. I didn't listen to the sound or use a real phone.

Below, to pass the Twilight of sea 42, light Shrimp for 6 seconds and hold for 1.1. To pass its Midnight, gulp after 5 seconds each of Shrimp with size up to 57, Lanternfish with richness up to 82, and Krill with size from 29.

### Bugs, worst first

1. **If storage fills up during a dive, the dive resumes without its last total.**
   - Input: pass the Twilight of sea 42 (40,784), and choose Dive deeper. Fill the rest of the site's localStorage under another key, as another page on the same site could. Pass the Midnight (47,960), and choose Dive deeper. The Abyss waits with a sum of 88,744. Reload.
   - Right answer: the Abyss with 88,744, or else no dive to resume. The ticket says "A resumed dive has the same sea and the same totals as when I left it", and README.md says that if the browser can't keep a dive, "there's no dive to resume".
   - What it did: the Abyss was practice, and Resume your dive offered "Sea 42 · The Midnight · Sum 40,784". That led to the Midnight again, as part of the dive. There had been no warning.

2. **Back revives a dive that's over, in a single tab.**
   - Input: pass the Twilight of sea 42 (40,670), choose Dive deeper, and reload. In the same tab open `/`, choose Resume your dive, start, and do nothing. The results say "The dive is over." Press the browser's Back.
   - Right answer: `?sea=42&depth=2` is now practice, as it is on a reload. By items 4 and 5 of the ticket, a dive that's over is forgotten, and a deep address is then practice. README.md makes an exception only for a second tab.
   - What it did: the Midnight waited as part of the dive, with "Your sum so far is 40,670." Passing it (46,597) raised the best dive to 87,267, and the dive was remembered again. This needs the browser to have kept the earlier page for Back. Without the reload it didn't, and the Midnight was practice.

3. **Space doesn't press Carry on while you have a gulp left.** This one is small, since Enter and Escape work.
   - Input: start a contest, pause, Tab to Carry on, and press Space.
   - Right answer: the contest carries on. Space presses a button that has the focus, and can't gulp during a pause. It does press this one before the start, and after your third gulp.
   - What it did: nothing, and the game stayed paused.

### For the owner to decide

README.md names both of these, so they look deliberate.

- **Should a tab that's out of date be able to overwrite a dive?** Two tabs waited at the Midnight of one dive. The first passed with 47,270, and the second then passed with 15,243. The remembered sum fell from 86,921 to 54,894, with no warning. In another run the first tab completed the dive, and the second tab's pass made it resumable again.
- **Should a reload undo a contest that's being lost?** In a dive's Midnight, in last place with 2 seconds left, I reloaded, and had the same Midnight again with my sum intact. So no dive need ever fail below the Twilight, and the best dive can come from any number of tries.

## 2027-01-08, a second review, at ea3300b

The code hasn't changed since the review above, so I looked away from the saved dive. I played the released page in headless Chromium, mostly with its frames stepped by hand. Bugs 1 and 3 also showed in real time.

I tried held keys, other keyboard layouts, and keys with the focus on various controls; sliders pushed to their ends and into each other; drags and pinches that last into the results; large fonts; a graphics reset; nonsense in all four saved values; and muting. In 16 contests of random keys, clicks, fingers, turns and frame lengths, nothing panicked, the results added up and matched the scoreboard, and every rival gulped three times. Memory held steady over 25 contests in a row.

Below the page, across the three depths, 240 searches that lit 1,000 to 1,100 or 65,000 to 67,000 animals each drew all three arrows in time. In 120 contests a wide-open lamp, still or moving, drew none. In 40 played seas, the missed mouthful was worth at least 99% of what a much finer search found. I didn't listen to the sound, or use a real phone or another browser.

### Bugs, worst first

None of these loses data or miscounts a score.

1. **Holding a species' key makes the whole sea flash.**
   - Input: start sea 42, and hold 3 down until the keyboard repeats it.
   - Right answer: Shrimp stay lit. README.md says that 1 to 8 filter and lure, and one press should pick once. Holding is a natural thing to try, since swimming and gulping are both holds.
   - What it did: each repeat switched the lamp between 9,082 lit and all 100,000, and the canvas's mean brightness between 20 and 52 of 255. So the sea strobes as fast as the key repeats, which could harm someone who's sensitive to flashing. When you let go, it's chance whether Shrimp are lit, or the lamp is wide open with a 1% pull.

2. **With the browser's largest font, the scores can't be read on a laptop.**
   - Input: set the browser's default font size to 24 px ("Very large"), in a window of 1280×720. In sea 42, light Shrimp for 7 seconds, hold for 1.1, and wait until the rivals have gulped.
   - Right answer: four totals that can be read, each with its own name and gulps left. They're how you know whether you're first.
   - What it did: the totals were printed over each other, and each eel's gulps lay on the next one's name, or on the depth's. The scores overflow at 1366 wide too. They fit at 1920, and nearly fit with a 20 px font.

3. **After a graphics reset, the frozen sea has no animals.** This one is rare, and zooming brings them back.
   - Input: play to the bell, and choose Explore the frozen sea. Have the browser lose its canvases and restore them. I used DevTools' `Browser.crashGpuProcess`, with the GPU on by SwiftShader.
   - Right answer: the same frozen scene, to explore for the mouthful that you missed.
   - What it did: the eels, the rain and the ghost mouth came back, in an empty sea, while the panel said "84,909 lit". It was still empty after 10 seconds and a tap on the sea.

4. **After Show me, the arrows don't move the ghost mouth.** This one is small, since WASD still do.
   - Input: on the frozen sea, hold the left arrow, and the ghost moves. Click Show me, and hold it again.
   - Right answer: the ghost moves again. Show me is a button, and has no use for the arrows.
   - What it did: the ghost stayed put, at +5,642. Pressing A moved it.

### For the owner to decide

- **Should a double tap on Start the contest set a filter?** On a phone, the second tap lands on a slider that has just appeared. At 390×664 the contest began with size from 41, which lures 31,972 animals that are only 35% food. At 320×568 it moved glow.
- **Should a pause be a free look?** In the Midnight of sea 42, press 3 and then P. In a window of 1280×800 the histograms can still be read beside the help, and show Shrimp's tell for as long as you like, with 60 on the clock. The spec has a long search tip off the rivals.
- **Should the letter keys work on other layouts?** README.md promises that only of +, = and -, but the help lists the letters for everyone. Q doesn't zoom out on AZERTY, E doesn't zoom in on Dvorak, and the P key doesn't pause on a Russian layout.
