# Reviews

## 2027-01-08, of 54bf95d

**No bug was found.** The built site was tried in Chromium alone, with a mouse and keys, and not by touch.

- **The rules.** 1,518 random trips, undos and reloads in built yards of up to nine cars, in six window sizes, matched a separate model. Every legal cut had a handle that could be pressed, and no other did.
- **Par.** On 500 yards of nine cars, the page agreed with a separate, plain search. 246 of them can't be cleared, and their links were refused. A hunt for slow yards found none slower than the one in README.md.
- **Links.** Dates from 0000 to 9999, the ends of the seeds, malformed codes, and names with `%`, `+`, `&` and emoji.
- **Saved work.** Two tabs in one yard, a hint and a Restart across tabs, a frozen tab, the Back button, and a browser that was full and then had room again.
- **Presses.** Double-clicks on Push in, Undo, Restart and Remove, keys behind each panel, and dragging a car to a full siding or off the tracks.

### For the owner to decide

Each of these was seen. None breaks a stated rule without warning, but each could hurt a player.

1. **Remove can lose a built yard for good.** Build a yard, press Play, copy another yard over the draft, and press Remove on the first one's card. It goes at once, with no question and no Undo. Without its link or an unfinished game, nothing leads back to it. The next card then slides under the pointer, and a second press 0.7 seconds later removed that too, though a double-click didn't.
2. **Edit and then a reload loses the draft.** Change the draft without playing it, press Edit on a card, and reload. Undo is disabled, as README.md says, so the earlier draft is gone.
3. **The waybill opens over the builder, and takes its keys.** Clear yard 1, and open the builder while the train is leaving, or clear it in another tab while the builder is open. Type "snow" and Enter as the waybill comes up. No car is added, and Enter presses Next yard, so the tab is now in yard 2. No game or star is lost.
4. **Only Escape closes the waybill and leaves the game as it is.** It has no Close button, and a press outside does nothing. So once it's up, a mouse can't reach Yards, the Word list or the Undo that brings the train back, without Play it again or Next yard.
5. **A full browser loses stars at a reload.** Fill the site's storage, clear yard 1 in par, and reload: its card has no stars. The page does warn that it couldn't save, but README.md says without exception that no star is ever lost. Stars that it still held were saved with the next cleared yard, once there was room.
6. **"Over two seconds" on a slow phone may be nearer eight.** Copy this yard, in `own-4.cat.bed.bird.rail-3.house.side-2.way-2.tail.gate`, froze the page for 1.6 seconds, and for 8 with Chromium's processor slowed four times.
