# Reviews

## 2027-01-09, at a16cf24

I found four small bugs. None loses gold or a tuning, or shows a wrong rate.

### What I tried

I read the rules, the state and the views, and played the built page in Chromium, by mouse, keys and emulated touch, from 320 to 1920 wide.

- 2,100 random steps of suggestions, Scrape bare, choosing a rhythm, Bring back, single bowls and Undo, on a full shelf with tunings of 0 to 108 dabs. After each, the heaps, pot, rates, targets, ticks and Undo agreed with a model of my own. That included 63 refusals for too little gold.
- Storage that's full or blocked, unreadable work twice over, two tabs, a tab of the earlier release, and leaving the page and coming Back.
- Links that are cut short, altered, percent-encoded or over a limit, and names with control characters.
- Double clicks and taps on dialogs and on Remove, held keys, two fingers at once, and a stroke that's let go outside its bowl.

I didn't record the sound, or use a real phone or another browser.

### Bugs, worst first

Each begins with the starting bowls (37.2, 18.0 and 21.0) and 86 in the pot, at 1280 by 800.

1. **A double click that closes "How it works" paints a dab.**
   - Input: open "How it works". Double-click outside it, over Dusk's outermost spot at 305°, which is at (117, 203), with 150 ms between the clicks.
   - Right: it closes, and no gold moves. The clicks were meant for the dialog, and that's what they do with Compose or the shelf open.
   - Seen: it closes, Dusk goes to 48.5 and the pot to 85, and that's saved. Undo takes it back.
2. **"Make room on the shelf" does nothing if the shelf was open when the link arrived.**
   - Input: keep twelve tunings, and leave the shelf open. Open a tuning's link in that tab, as by pasting it into the address bar. Press the offer's "Make room on the shelf".
   - Right: the shelf comes to the front, so that a tuning can be removed and the offered one kept. It does if it was closed when the link arrived.
   - Seen: nothing happens. The shelf stays behind the offer, where Remove can't be pressed. Declining frees the shelf, but drops the link.
3. **Start over can leave a step of Undo though it moved no gold.**
   - Input: click Dusk's outermost spot at 305° to paint a dab, right-click it to scrape one off, and reload. Every heap is as it was at the start. Press Start over.
   - Right: Start over is disabled, as on a first visit, or at least Undo stays disabled. README.md says that "a press that moved no gold leaves nothing to undo".
   - Seen: Start over is enabled. It changes no heap, but enables Undo, which then does nothing that can be seen. Without the reload, it takes two Undos to get the scraped dab back.
4. **The two lines of Remove's question run into each other.**
   - Input: keep a tuning, and press its Remove. It's the same on a phone 390 wide.
   - Right: the question, and below it the warning, each clear of the other.
   - Seen: "Undo won't bring it back." is drawn over the foot of "Remove “…” from the shelf?". Both can still be read.

### For the owner to decide

These are gaps that README.md names or leaves open. I saw each one.

- **A link can cost the work on the bowls.** Tune the bowls without keeping them. Open a link in a second tab, press "Put it on the bowls", and close that tab. The first tab now has the link's gold and nothing to undo, so the work is gone. The offer says "Undo takes it back", and not that this lasts only until that tab is closed or reloaded.
- **A link that's damaged in the middle can be offered as another tuning, with no notice.** `#tuning=AwUHDAQAACBAR2lmdA.end` offers "Gift", with Tide at 12.0. With `ACBA` mistyped as `ACFA`, it offers "Gift" with Tide at 7.0.
- **A tab of the release before rhythms of one's own can replace newer work.** With d911f35 open in one tab, I tuned Frost to 56.0 in a new one. The old tab said that it couldn't read the work, and one dab there saved over it. The new tab went back to 21.0, with no notice and nothing to undo. The text is in `work.unread`, which the page can't bring back.
- **Two tabs that keep in the same millisecond can overfill the shelf.** It then says "13 of 12 kept", and has one name twice. Nothing is lost, and it took a script to do it.
- **A ribbon's playhead flickers at any rate.** With 40 dabs on Dusk's outermost spot at 305°, rubbed, the glow is steady, but the thin white playhead swells and shrinks eight times a second.

### What's called proved

In a copy, I planted three slips: a heap counts as one dab at most, only the first digit of a typed number is read, and Remove erases the saved work in place of its tuning. `stet prove` passed with all three. README.md now says that those parts are only tested. A fourth slip, a write to the shelf from elsewhere, was refused.

## 2027-01-09, a second review, at d90bbf0

I found three more bugs. The first two put the glow out of step with the sound, against the rule that "a pulse is seen within a tenth of a second of when it's heard". None loses gold or a tuning, or shows a wrong rate. The page's code hasn't changed since the review above, so its four are still open.

### What I tried

That review didn't record the sound, so I began there. I played the released page in Chromium, on an idle machine, and compared each quietest instant with the dimmest glow, using test/support's ear.mjs and eye.mjs and allowing for the reported delay.

- Changing a singing bowl's gold by Bring back, one bowl, Start over and Undo, and rubbing again after Hush. These gave bugs 1 and 2.
- Two minutes of all three singing, a minute in a hidden tab after another tab painted, and 20 seconds of rubbing by hand. The glow stayed within 0.02 s of the sound, and the heard rate within 0.01 of the shown one.
- Double taps on a dialog's button that lies over Scrape bare or a suggestion, on an emulated phone and tablet. The second tap moved no gold.
- Keys with the focus on a switch, in a dialog, or lost from a button that's now disabled. Tab in short windows, a phone on its side, and forced colors with reduced motion.
- Odd numbers in Compose, resizing while it's open, and invisible or right-to-left names.
- In a model of my own, following the suggestions from 180,000 random bowls to random targets, with no limit on the pot. None got stuck, or took over 29 moves.

I didn't use real loudspeakers, a real phone, a screen reader or another browser.

### Bugs, worst first

Unless it says otherwise, each begins with the starting bowls (37.2, 18.0 and 21.0), at 1280 by 800.

1. **Changing a singing bowl's gold can leave its glow out of step with its sound.**
   - Input: have "Heap" on the shelf, with all 108 dabs on Dusk's outermost spot at 305°. Press Dusk's Rub. Bring back Heap, close the shelf, and press Undo.
   - Right: Dusk sings on at 37.2, and is dimmest within 0.1 s of when it's quietest. README.md's only exceptions are for sound that's loading, stalled, or late by more than the browser reports.
   - Seen: in 5 tries of 10 it was out by 0.11 to 0.36 s, early or late. Before Bring back it was within 0.01 s each time. The gap was the same 30 seconds later, and went when the bowl was struck.
   - It adds up. Bringing back just Dusk from Heap, and then from a tuning with two dabs on that spot (24.0), left it out by 0.38, 0.80 and 1.02 s after one, two and three rounds.
   - Ordinary tunings do it more slowly. Follow the suggestions to Rain, so that all three sing, and press Start over and Undo by turns. After the sixth Start over, Tide was out by 0.14 s in 2 tries of 3.
2. **Rubbing a bowl just as Hush has silenced it can leave it brightest when it's quietest.**
   - Input: give Dusk five dabs on its outermost spot at 305°, and no other gold, so that it shows 60.0. Press A and Q to strike and rub it. After 1.9 s press H, and 0.595 s after that press Q.
   - Right: as in bug 1.
   - Seen: the glow was out by 0.47 to 0.50 s, which is half a pulse, and was the same ten seconds later. That happened in 12 tries of 15 with 592 to 598 ms between H and Q, and in none of 17 with a shorter or longer wait. So a player will seldom meet it.
3. **In a short window, Tab goes to buttons that are hidden behind the bar at the bottom.**
   - Input: open the page at 1280 by 480, and press Tab four times.
   - Right: the page scrolls until Dusk's "Paint the suggested dab → 48.1" is in sight, as it does for Strike at the fifth Tab. Someone at the keyboard has to see what Enter will press.
   - Seen: that button has the focus, but lies wholly behind the bar, where it can't be read. So do Lilt, Braid and Rain at the 24th to 26th Tab at 640 by 400, which is the size of 1280 by 800 zoomed to 200%.

### For the owner to decide

I saw each of these, and an owner could have wanted any of them.

- **The bowls can't be hushed while the shelf is open.** Bringing back a tuning that's in time sets all three singing until they're stopped. The shelf covers Hush and Undo, and H and Ctrl+Z do nothing there. So the ticket's case 3, which presses Hush between two presses on the shelf, needs it closed and opened again.
- **A swipe that starts on a seam paints, where a phone's user may mean to scroll.** At 390 by 844 the bowls take most of the width, and the page is over two screens long. One swipe up from Dusk's spot at 135° painted two dabs and took it to 50.3, and the page stayed still. Undo takes it back until a reload.
- **A press that misses a seam turns Rub off.** It counts as a strike, even on the bowl's floor, and a strike lifts the stick. README.md says to press Rub "to keep it singing while you work", and neither it nor "How it works" says that a strike ends that.
- **A name can be invisible.** A zero-width space (U+200B), U+3164 and U+2800 are each kept as a whole name, though a name of plain spaces is refused.
