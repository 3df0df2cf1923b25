# Reviews

## 2027-01-09, at 09da089

I found two bugs, both in the layout on a phone, and none in the rules or the figures.

To start from a seed, put `{"seed":2,"moves":[]}` in the browser's storage under "boot", and reload. "Her way" is "Match for me", welcoming the pups, "Choose for me" and "Next spring", going ahead at any question or warning. Both bugs were seen in Chromium with an emulated touch screen, and not on a real phone. In a test, that's `open_blank_tab()`, and then `add_touch_screen()` before the visit.

### Bugs

**1. On a phone, a mouse's card opens completely out of sight.**

- Input: a touch screen of 390 × 664. Play seed 2 her way up to spring 6. With the page scrolled to the top, tap Wilf in the boot.
- Right answer: his card comes into view, at least as far as his name, as it does at 375 × 553 and 390 × 844. Tapping a mouse is how "How to play" says to reach "Take a place", and the ticket wants that to work on a phone.
- What it did: Wilf was outlined and other mice dimmed, but none of the card showed, and the page didn't scroll. The card began at y = 578, behind the forecast and spring's buttons, which cover 553 to 664. Nothing tells the player to scroll down for it.
- The same happens at 320 × 568, 360 × 640, 375 × 667 and 768 × 950, and at those sizes to Sid's card that autumn.

**2. On a small phone, the page is wider than the screen, and the button that ends the season is cut off.**

- Input: a touch screen of 320 × 568. In seed 1, press "Match for me" and "Welcome 8 pups".
- Right answer: the page fits, and all of "Next spring" shows. The game is meant to fit 320 pixels, as its test "spring, autumn and the end all fit a small phone" says.
- What it did: the page was 362 pixels wide, and scrolled sideways. "Next spring" ran from x = 230 to 362, so a third of it was off the screen.
- The first spring is 330 pixels wide. The twentieth autumn, with "Sew the quilt", is 373, and so doesn't fit a phone of 360 either.

### For the owner to decide

1. **A killed browser loses moves without a word,** as README.md allows. I played six generations in about half a minute, and killed Chromium in spring 7. The game reopened in spring 3, with no notice.
2. **Spring's question points to a supper that can't be served.** In seed 1, skip three springs, serve Poppy a supper, and say goodbye to the rest. Skipping spring 4 asks about her family, and says "You'll have 27 crumbs left for suppers, which cost 2 each." But she's had her one supper, and in autumn her button reads "Had one". Her card doesn't say so in spring, so a player could keep crumbs back for nothing.
3. **"Choose for me" can lose a patch needlessly,** as README.md allows. It did in 4 of 2,453 crowded autumns, one patch each time. Played her way, seed 2 comes out of autumn 8 with 185 patches, where moving Winnie, Midge, Jessa and Kip keeps 186. She does warn, but the warning doesn't say that there's a better choice.
4. **A game that's been replaced can't be got back.** "Start again" asks first, and is then final, even for a finished quilt. A save that can't be read is kept under "boot.unread", but the page offers no way to restore any of it.

### What I tried

- Ten random games through the page in Chromium, with places, cheese, suppers, undo and reloads. Three ended with an empty boot. A separate model, which read the drawn ribbons, agreed in all of some 25,000 comparisons: inheritance, kinship, partners and places and their order, the forecast and its amounts, the families' chances, spring's question, warnings and their suppers, gold numbers, crumbs and the quilt.
- Three whole games her way, which each ended level with "the matchmaker alone". Eighteen earlier quilts, which matched what had been shown at the time. A boot of 32 mice.
- Double clicks, double taps and a held Enter. None made a second move, or got past a question or a warning.
- Starting again in a second tab while the first showed a card, a replay or the ending. Going back to a cached page, and waking a frozen tab. Full storage and a save cut short, which were both reported.
- Ten sizes of phone and tablet, dark mode, and picking patches on a zoomed quilt.
