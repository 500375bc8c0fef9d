# Reviews

## 2027-01-09, at a16cf24

I found four small bugs. None loses gold or a tuning, or shows a wrong rate.

### What I tried

I read the rules, the state and the views, and played the built page in Chromium, by mouse, keys and emulated touch, from 320 to 1920 wide.

- 2,100 random steps of suggestions, Scrape bare, choosing a rhythm, Bring back, single bowls and Undo, on a full shelf with tunings of 0 to 108 dabs. After each, the heaps, pot, rates, targets, ticks and Undo agreed with a model of my own. That included 63 refusals for too little gold.
- Storage that's full or blocked, unreadable work twice over, two tabs, a tab of the earlier release, and leaving the page and coming Back.
- Links that are cut short, altered, percent-encoded or over a limit, and names with control characters.
- Double clicks and taps on dialogs and on Remove, held keys, two fingers at once, and a stroke that's let go outside its bowl.

I didn't record the sound, or use a real phone or another browser.

### Bugs, worst first

Each begins with the starting bowls (37.2, 18.0 and 21.0) and 86 in the pot, at 1280 by 800.

1. **A double click that closes "How it works" paints a dab.**
   - Input: open "How it works". Double-click outside it, over Dusk's outermost spot at 305°, which is at (117, 203), with 150 ms between the clicks.
   - Right: it closes, and no gold moves. The clicks were meant for the dialog, and that's what they do with Compose or the shelf open.
   - Seen: it closes, Dusk goes to 48.5 and the pot to 85, and that's saved. Undo takes it back.
2. **"Make room on the shelf" does nothing if the shelf was open when the link arrived.**
   - Input: keep twelve tunings, and leave the shelf open. Open a tuning's link in that tab, as by pasting it into the address bar. Press the offer's "Make room on the shelf".
   - Right: the shelf comes to the front, so that a tuning can be removed and the offered one kept. It does if it was closed when the link arrived.
   - Seen: nothing happens. The shelf stays behind the offer, where Remove can't be pressed. Declining frees the shelf, but drops the link.
3. **Start over can leave a step of Undo though it moved no gold.**
   - Input: click Dusk's outermost spot at 305° to paint a dab, right-click it to scrape one off, and reload. Every heap is as it was at the start. Press Start over.
   - Right: Start over is disabled, as on a first visit, or at least Undo stays disabled. README.md says that "a press that moved no gold leaves nothing to undo".
   - Seen: Start over is enabled. It changes no heap, but enables Undo, which then does nothing that can be seen. Without the reload, it takes two Undos to get the scraped dab back.
4. **The two lines of Remove's question run into each other.**
   - Input: keep a tuning, and press its Remove. It's the same on a phone 390 wide.
   - Right: the question, and below it the warning, each clear of the other.
   - Seen: "Undo won't bring it back." is drawn over the foot of "Remove “…” from the shelf?". Both can still be read.

### For the owner to decide

These are gaps that README.md names or leaves open. I saw each one.

- **A link can cost the work on the bowls.** Tune the bowls without keeping them. Open a link in a second tab, press "Put it on the bowls", and close that tab. The first tab now has the link's gold and nothing to undo, so the work is gone. The offer says "Undo takes it back", and not that this lasts only until that tab is closed or reloaded.
- **A link that's damaged in the middle can be offered as another tuning, with no notice.** `#tuning=AwUHDAQAACBAR2lmdA.end` offers "Gift", with Tide at 12.0. With `ACBA` mistyped as `ACFA`, it offers "Gift" with Tide at 7.0.
- **A tab of the release before rhythms of one's own can replace newer work.** With d911f35 open in one tab, I tuned Frost to 56.0 in a new one. The old tab said that it couldn't read the work, and one dab there saved over it. The new tab went back to 21.0, with no notice and nothing to undo. The text is in `work.unread`, which the page can't bring back.
- **Two tabs that keep in the same millisecond can overfill the shelf.** It then says "13 of 12 kept", and has one name twice. Nothing is lost, and it took a script to do it.
- **A ribbon's playhead flickers at any rate.** With 40 dabs on Dusk's outermost spot at 305°, rubbed, the glow is steady, but the thin white playhead swells and shrinks eight times a second.

### What's called proved

In a copy, I planted three slips: a heap counts as one dab at most, only the first digit of a typed number is read, and Remove erases the saved work in place of its tuning. `stet prove` passed with all three. README.md now says that those parts are only tested. A fourth slip, a write to the shelf from elsewhere, was refused.
