# Reviews

## 2027-01-08, at e7d6f42

**No bug found.**

### What was tried

All of it was on the built page in Chromium, at phone sizes from 320 by 568 to 740 by 340. No real phone was used.

- About 1,000 random taps, Undos, corrections, edits and reloads, in offices of up to 20 systems. After each, the scores, rows, boxes, Log, fixes and forecasts agreed with a separate model, as did the copied list at every tenth. No correction changed a time, and each chosen name came into sight.
- Double taps, Escape and swipes on the sheets, and lines at the Log's edges. Neither the Log nor the list of systems moved.
- Odd names: accents, Hebrew, Japanese, emoji, markup and invisible characters.
- 20 systems with all 190 wires and 2,000 taps. An Undo took 0.15 seconds, and opening the Log 0.5.
- Storage that's full, blocked or cut short, a drill in the old format, two tabs, a browser killed just after a correction, and test/offline.py.

### For the owner to decide

These were all seen, and could hurt a user. README.md already names 1, 3, 4 and 6, and the last ticket accepted the limits that it then listed, which are 4 and 6.

1. **A wrong Restored is stuck once she has tapped the right one too.** Restore Power, Network, Phones by mistake, Logins and then Vault. The sheet for "Phones restored" won't take Vault, so the scores stay at 5 and 5 where the truth is 4 and 4. She can only undo back to it, and lose the later times.
2. **A correction can take away a Restored that she meant.** Restore Power, Network, Phones by mistake for Vault, and Logins. When Phones does come up, tap its Restored again, which isn't recorded. Correct "Phones restored" to Vault. The scores are 4 and 4 where the truth is 5 and 5, and Phones is down until she taps it a third time.
3. **A slow double tap on a line makes a correction.** At 390 by 760, restore Power, Network, Vault and Phones, and tap the left half of "Network restored" twice, half a second apart. It becomes "Email restored". No words say so, and Undo doesn't take it back.
4. **A slow double tap in the picker changes the drill too.** With 0.45 seconds between the taps, one on the right of Cancel undid the last tap, and one on Password also restored Vault, which was behind it.
5. **A tab can stop saving for good.** Fill the storage, tap Restored, and free the storage. Tap Restored in a second tab, and close that. The first tab now saves nothing, even after New drill, and a reload loses all that she has scored in it since the storage filled. The warning does stay up.
6. **The limits on saving are real.** Two tabs that tapped at the same instant lost one tap in each of five tries, with no warning. A tap made as the page reopened after a crash was lost. A saved drill that was cut short took her office with it, and the page said so.
7. **Names that look alike can be different systems.** "Core switch" and "Core  switch", with two spaces or a no-break space, save as two. As a need, the second is refused with "Line 2: Core switch isn't listed.", which shows one space, so it seems untrue. "Bob's PC" and "Bob’s PC" differ too.
8. **Back throws away the editor's text without asking.** This was tried by the dialog's `requestClose()`, standing in for Android's Back button.
