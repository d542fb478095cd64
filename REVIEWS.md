# Reviews

## 2027-01-08, at e7d6f42

**No bug found.**

### What was tried

All of it was on the built page in Chromium, at phone sizes from 320 by 568 to 740 by 340. No real phone was used.

- About 1,000 random taps, Undos, corrections, edits and reloads, in offices of up to 20 systems. After each, the scores, rows, boxes, Log, fixes and forecasts agreed with a separate model, as did the copied list at every tenth. No correction changed a time, and each chosen name came into sight.
- Double taps, Escape and swipes on the sheets, and lines at the Log's edges. Neither the Log nor the list of systems moved.
- Odd names: accents, Hebrew, Japanese, emoji, markup and invisible characters.
- 20 systems with all 190 wires and 2,000 taps. An Undo took 0.15 seconds, and opening the Log 0.5.
- Storage that's full, blocked or cut short, a drill in the old format, two tabs, a browser killed just after a correction, and test/offline.py.

### For the owner to decide

These were all seen, and could hurt a user. README.md already names 1, 3, 4 and 6, and the last ticket accepted the limits that it then listed, which are 4 and 6.

1. **A wrong Restored is stuck once she has tapped the right one too.** Restore Power, Network, Phones by mistake, Logins and then Vault. The sheet for "Phones restored" won't take Vault, so the scores stay at 5 and 5 where the truth is 4 and 4. She can only undo back to it, and lose the later times.
2. **A correction can take away a Restored that she meant.** Restore Power, Network, Phones by mistake for Vault, and Logins. When Phones does come up, tap its Restored again, which isn't recorded. Correct "Phones restored" to Vault. The scores are 4 and 4 where the truth is 5 and 5, and Phones is down until she taps it a third time.
3. **A slow double tap on a line makes a correction.** At 390 by 760, restore Power, Network, Vault and Phones, and tap the left half of "Network restored" twice, half a second apart. It becomes "Email restored". No words say so, and Undo doesn't take it back.
4. **A slow double tap in the picker changes the drill too.** With 0.45 seconds between the taps, one on the right of Cancel undid the last tap, and one on Password also restored Vault, which was behind it.
5. **A tab can stop saving for good.** Fill the storage, tap Restored, and free the storage. Tap Restored in a second tab, and close that. The first tab now saves nothing, even after New drill, and a reload loses all that she has scored in it since the storage filled. The warning does stay up.
6. **The limits on saving are real.** Two tabs that tapped at the same instant lost one tap in each of five tries, with no warning. A tap made as the page reopened after a crash was lost. A saved drill that was cut short took her office with it, and the page said so.
7. **Names that look alike can be different systems.** "Core switch" and "Core  switch", with two spaces or a no-break space, save as two. As a need, the second is refused with "Line 2: Core switch isn't listed.", which shows one space, so it seems untrue. "Bob's PC" and "Bob’s PC" differ too.
8. **Back throws away the editor's text without asking.** This was tried by the dialog's `requestClose()`, standing in for Android's Back button.

## 2027-01-08, at d41382c

**One bug found, in the layout.** No tap was lost or wrongly scored by it. This review looked where the one above didn't, and that one's eight cases still stand.

### The bug

**On a sideways phone with larger text, she can't correct a tap, and the diagram is gone.**

- **Input:** set the browser's font size to Large, which is 20 pixels, and open the sample office at 667 by 375. Restore Power, go to the Log, and tap "Power restored".
- **The right answer:** the sheet lists the twelve systems. The ticket's case 6 says that on a sideways phone "every system in the sheet can be reached and read whole". SPEC.md has the two scores at the top, and a diagram.
- **What it did:** the sheet shows its question and Cancel, with a strip 8 pixels tall between them where the systems should be. No name can be read, even after swiping. The diagram has no height at all, and the list of systems and the Log are drawn over the foot of the scores.
- **Where else:** the strip is also 8 pixels at 640 by 360 with that font, and at 740 by 340 and 800 by 360 with a font of 24. With the usual font it's 8 at 534 by 265, which is the size of a 667 by 331 window at 125% zoom. It's 10 at 559 by 320, and the sheet is fine at 560 by 320.

### What was tried

All of it was on the built page in Chromium, with emulated touch. No real phone or on-screen keyboard was used.

- Fifteen windows from 568 by 270 to 1440 by 800, each with fonts of 16, 21 and 24 pixels, and smaller ones that stand in for zoom and a split screen. Also dark mode, and turning the phone with the picker open.
- Upgrades from three earlier releases, each with a drill under way, and each again with the new script or worker missing from the host. The scores were kept, and the page reopened offline, in all nine.
- A host that answers 404 or 503, and a browser killed just after an Undo, a new drill, an edit and a tap in an old release. The drill came back as it was left.
- Typing key by key and through an input method, three kinds of line end, names such as `__proto__`, and a text of 20,000 lines, which was refused in a second.
- Five time zones, a clock that's set back, Escape and a swipe during the picker's pause, Enter held on New drill, and coming Back to a drill that another tab had changed.

### For the owner to decide

These were all seen, and could hurt a user. README.md already names 12.

9. **With larger text, a slow double tap on New drill erases the drill.** At 375 by 553 or 667 by 375 with a font of 24, Clear it all opens over New drill. Two taps 0.45 seconds apart cleared it, though two 0.2 apart didn't. With the usual font the buttons were apart in all fifteen windows.
10. **A mistyped colon silently drops a wire.** "SAN / Hosts; SAN" saves, with a system named "Hosts; SAN" that needs nothing. So does a line with no colon, or with the wide "：" of a Chinese keyboard. Restore both and borrow a key for SAN, and the real score is 1 where she meant 0. Mending the line is then refused with "Hosts; SAN has taps in this drill, so it must stay.", as is mending any misspelled name that has taps.
11. **Two copies of the page on one site share one drill.** A Restored that was tapped at / also showed at /leeds/. So two offices can't each have a folder.
12. **Going back a release loses her office.** Save an office, serve the release at eabb383, tap Restored there, and serve this one again. It has the sample office, and no warning. The old release did say that the drill couldn't be read.
13. **A host's login or maintenance page hides the scorecard.** If the host redirects, or answers 200 with another page, she sees that and not the offline copy. The drill is kept, and opens once there's no network.
14. **The picker can cover the name that the diagram scrolled to.** In the office of the ticket's case 7, Borrowed for System 18 did so at 320 by 454, and at 390 by 664 with a font of 21.
