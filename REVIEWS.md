# Reviews

## 2027-01-08, at 455266c

I played the built page in headless Chromium with a mouse, fingers and keys, mostly with its frames sped up. Totals vary a little from run to run.

I tried a whole dive; reloads, Back and two tabs; storage that was full, blocked or nonsense; odd addresses, and sea numbers that were negative or over 2^53; four opening screens at 15 sizes; double taps on Resume your dive and Dive deeper; holds through a pause, the bell and a phone's turning; a pinch from one point; and windows from 1×1 to 3840×2160. Below the page, 316 one-slider searches in seas 30 to 35, at every depth, each drew all three arrows in time. Nothing panicked. I didn't listen to the sound or use a real phone.

Below, to pass the Twilight of sea 42, light Shrimp for 6 seconds and hold for 1.1. To pass its Midnight, gulp after 5 seconds each of Shrimp with size up to 57, Lanternfish with richness up to 82, and Krill with size from 29.

### Bugs, worst first

1. **If storage fills up during a dive, the dive resumes without its last total.**
   - Input: pass the Twilight of sea 42 (40,784), and choose Dive deeper. Fill the rest of the site's localStorage under another key, as another page on the same site could. Pass the Midnight (47,960), and choose Dive deeper. The Abyss waits with a sum of 88,744. Reload.
   - Right answer: the Abyss with 88,744, or else no dive to resume. The ticket says "A resumed dive has the same sea and the same totals as when I left it", and README.md says that if the browser can't keep a dive, "there's no dive to resume".
   - What it did: the Abyss was practice, and Resume your dive offered "Sea 42 · The Midnight · Sum 40,784". That led to the Midnight again, as part of the dive. There had been no warning.

2. **Back revives a dive that's over, in a single tab.**
   - Input: pass the Twilight of sea 42 (40,670), choose Dive deeper, and reload. In the same tab open `/`, choose Resume your dive, start, and do nothing. The results say "The dive is over." Press the browser's Back.
   - Right answer: `?sea=42&depth=2` is now practice, as it is on a reload. By items 4 and 5 of the ticket, a dive that's over is forgotten, and a deep address is then practice. README.md makes an exception only for a second tab.
   - What it did: the Midnight waited as part of the dive, with "Your sum so far is 40,670." Passing it (46,597) raised the best dive to 87,267, and the dive was remembered again. This needs the browser to have kept the earlier page for Back. Without the reload it didn't, and the Midnight was practice.

3. **Space doesn't press Carry on while you have a gulp left.** This one is small, since Enter and Escape work.
   - Input: start a contest, pause, Tab to Carry on, and press Space.
   - Right answer: the contest carries on. Space presses a button that has the focus, and can't gulp during a pause. It does press this one before the start, and after your third gulp.
   - What it did: nothing, and the game stayed paused.

### For the owner to decide

README.md names both of these, so they look deliberate.

- **Should a tab that's out of date be able to overwrite a dive?** Two tabs waited at the Midnight of one dive. The first passed with 47,270, and the second then passed with 15,243. The remembered sum fell from 86,921 to 54,894, with no warning. In another run the first tab completed the dive, and the second tab's pass made it resumable again.
- **Should a reload undo a contest that's being lost?** In a dive's Midnight, in last place with 2 seconds left, I reloaded, and had the same Midnight again with my sum intact. So no dive need ever fail below the Twilight, and the best dive can come from any number of tries.
