# Reviews

## 2027-01-08, of 54bf95d

**No bug was found.** The built site was tried in Chromium alone, with a mouse and keys, and not by touch.

- **The rules.** 1,518 random trips, undos and reloads in built yards of up to nine cars, in six window sizes, matched a separate model. Every legal cut had a handle that could be pressed, and no other did.
- **Par.** On 500 yards of nine cars, the page agreed with a separate, plain search. 246 of them can't be cleared, and their links were refused. A hunt for slow yards found none slower than the one in README.md.
- **Links.** Dates from 0000 to 9999, the ends of the seeds, malformed codes, and names with `%`, `+`, `&` and emoji.
- **Saved work.** Two tabs in one yard, a hint and a Restart across tabs, a frozen tab, the Back button, and a browser that was full and then had room again.
- **Presses.** Double-clicks on Push in, Undo, Restart and Remove, keys behind each panel, and dragging a car to a full siding or off the tracks.

### For the owner to decide

Each of these was seen. None breaks a stated rule without warning, but each could hurt a player.

1. **Remove can lose a built yard for good.** Build a yard, press Play, copy another yard over the draft, and press Remove on the first one's card. It goes at once, with no question and no Undo. Without its link or an unfinished game, nothing leads back to it. The next card then slides under the pointer, and a second press 0.7 seconds later removed that too, though a double-click didn't.
2. **Edit and then a reload loses the draft.** Change the draft without playing it, press Edit on a card, and reload. Undo is disabled, as README.md says, so the earlier draft is gone.
3. **The waybill opens over the builder, and takes its keys.** Clear yard 1, and open the builder while the train is leaving, or clear it in another tab while the builder is open. Type "snow" and Enter as the waybill comes up. No car is added, and Enter presses Next yard, so the tab is now in yard 2. No game or star is lost.
4. **Only Escape closes the waybill and leaves the game as it is.** It has no Close button, and a press outside does nothing. So once it's up, a mouse can't reach Yards, the Word list or the Undo that brings the train back, without Play it again or Next yard.
5. **A full browser loses stars at a reload.** Fill the site's storage, clear yard 1 in par, and reload: its card has no stars. The page does warn that it couldn't save, but README.md says without exception that no star is ever lost. Stars that it still held were saved with the next cleared yard, once there was room.
6. **"Over two seconds" on a slow phone may be nearer eight.** Copy this yard, in `own-4.cat.bed.bird.rail-3.house.side-2.way-2.tail.gate`, froze the page for 1.6 seconds, and for 8 with Chromium's processor slowed four times.

## 2027-01-08, of 8f47cb9

**No bug was found.** This looked where the review above didn't. It used Chromium alone, so touch was emulated, and no real phone was tried.

- **Touch.** All twelve numbered yards were cleared in par by tapping what the hints said, with the engine moving. Long presses, a second finger, a canceled drag and turning the screen during a drag did the draft no harm.
- **The builder's edits,** which are only tested. 686 random edits and undos, by tap, drag and key in five window sizes, matched a separate model. So did each verdict, though par was only compared up to six cars.
- **Every made-to-order link, and each daily one from 1970 to 2037.** The generator, built as a program, gave a yard for all 325,000 seeds, with the same layout as at f430cc0, before the nine compounds. No par rose, and 4,998 fell. 210 of those were checked by a separate, plain search.
- **Upgrades.** Stars, ticks and games that were saved by real builds of ec51e34, eba6c36 and f430cc0 came through to this one. So did a card, with its new par.
- **Storage.** With it blocked, the page warns and can still be played. With 8,900 unfinished games, Yards took about 5 seconds to open, and moves were no slower.
- **Other input.** 2,500 random presses, keys, links and resizes in two tabs raised no error and lost no star. Also tried were composed text in both fields, Caps Lock, the browser's shortcuts, time zones from −11 to +14, and the widest name on small screens.

### For the owner to decide

Each of these was seen. The first two lose something without a warning. They aren't counted as bugs, since one comes from the browser and the other from an older page, but README.md's rules make no exception for them.

1. **A browser that's killed can lose the stars that were just earned.** Make a move in yard 2, wait 7 seconds, and clear yard 1 in par. Kill Chromium 20 seconds later, and start it again: there are no stars and no ticks. They were kept if it was closed normally, or killed after 70 seconds. `stet doc PAGES.saving` describes this, and a way to keep such work. README.md says that no star is ever lost, and names only a full browser as a gap.
2. **A tab left open from before the nine compounds can erase a newer game.** Keep a tab of f430cc0 open. In a new tab, open yard 9 and take WHEEL + HORSE from C. The old tab's Yards says "Unfinished · 1 move". Choose that card, and both tabs go to 0 moves, with no message and no Undo. README.md does say that a refused game is lost, but this one was legal. Today's page drops a refused game in the same way, so it may recur when the list next grows.
3. **A fallen par can make a yard very easy.** `small-37211` has par 2, where a small yard's is usually 7 to 10, and it ticks four compounds. The daily yard of 2027-01-01 has par 6, against the usual 13 to 18. README.md allows this, without saying how far a par may fall.
4. **A slightly unsteady press picks up the wrong car.** Copy yard 5 into the builder, press WIND, and then press NOTE to put WIND there. If the finger or mouse slides 6 pixels during that second press, nothing moves, and NOTE is now in hand. At 3 pixels it works.
