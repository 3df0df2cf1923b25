# Reviews

## 2027-01-09, at 09da089

I found two bugs, both in the layout on a phone, and none in the rules or the figures.

To start from a seed, put `{"seed":2,"moves":[]}` in the browser's storage under "boot", and reload. "Her way" is "Match for me", welcoming the pups, "Choose for me" and "Next spring", going ahead at any question or warning. Both bugs were seen in Chromium with an emulated touch screen, and not on a real phone. In a test, that's `open_blank_tab()`, and then `add_touch_screen()` before the visit.

### Bugs

**1. On a phone, a mouse's card opens completely out of sight.**

- Input: a touch screen of 390 × 664. Play seed 2 her way up to spring 6. With the page scrolled to the top, tap Wilf in the boot.
- Right answer: his card comes into view, at least as far as his name, as it does at 375 × 553 and 390 × 844. Tapping a mouse is how "How to play" says to reach "Take a place", and the ticket wants that to work on a phone.
- What it did: Wilf was outlined and other mice dimmed, but none of the card showed, and the page didn't scroll. The card began at y = 578, behind the forecast and spring's buttons, which cover 553 to 664. Nothing tells the player to scroll down for it.
- The same happens at 320 × 568, 360 × 640, 375 × 667 and 768 × 950, and at those sizes to Sid's card that autumn.

**2. On a small phone, the page is wider than the screen, and the button that ends the season is cut off.**

- Input: a touch screen of 320 × 568. In seed 1, press "Match for me" and "Welcome 8 pups".
- Right answer: the page fits, and all of "Next spring" shows. The game is meant to fit 320 pixels, as its test "spring, autumn and the end all fit a small phone" says.
- What it did: the page was 362 pixels wide, and scrolled sideways. "Next spring" ran from x = 230 to 362, so a third of it was off the screen.
- The first spring is 330 pixels wide. The twentieth autumn, with "Sew the quilt", is 373, and so doesn't fit a phone of 360 either.

### For the owner to decide

1. **A killed browser loses moves without a word,** as README.md allows. I played six generations in about half a minute, and killed Chromium in spring 7. The game reopened in spring 3, with no notice.
2. **Spring's question points to a supper that can't be served.** In seed 1, skip three springs, serve Poppy a supper, and say goodbye to the rest. Skipping spring 4 asks about her family, and says "You'll have 27 crumbs left for suppers, which cost 2 each." But she's had her one supper, and in autumn her button reads "Had one". Her card doesn't say so in spring, so a player could keep crumbs back for nothing.
3. **"Choose for me" can lose a patch needlessly,** as README.md allows. It did in 4 of 2,453 crowded autumns, one patch each time. Played her way, seed 2 comes out of autumn 8 with 185 patches, where moving Winnie, Midge, Jessa and Kip keeps 186. She does warn, but the warning doesn't say that there's a better choice.
4. **A game that's been replaced can't be got back.** "Start again" asks first, and is then final, even for a finished quilt. A save that can't be read is kept under "boot.unread", but the page offers no way to restore any of it.

### What I tried

- Ten random games through the page in Chromium, with places, cheese, suppers, undo and reloads. Three ended with an empty boot. A separate model, which read the drawn ribbons, agreed in all of some 25,000 comparisons: inheritance, kinship, partners and places and their order, the forecast and its amounts, the families' chances, spring's question, warnings and their suppers, gold numbers, crumbs and the quilt.
- Three whole games her way, which each ended level with "the matchmaker alone". Eighteen earlier quilts, which matched what had been shown at the time. A boot of 32 mice.
- Double clicks, double taps and a held Enter. None made a second move, or got past a question or a warning.
- Starting again in a second tab while the first showed a card, a replay or the ending. Going back to a cached page, and waking a frozen tab. Full storage and a save cut short, which were both reported.
- Ten sizes of phone and tablet, dark mode, and picking patches on a zoomed quilt.

## 2027-01-09, second review, at 2d1dbbd

I looked where the review above didn't, and found two small bugs in what the page keeps in view. I found none in the rules or the figures, and no lost data. The code hasn't changed since that review, so its two bugs are still open. Seeds and "her way" are as above, and all of this was seen in Chromium, in the released build.

### Bugs

**1. Tab goes to buttons that are hidden behind the season's buttons, and Enter presses them unseen.**

- Input: a window of 960 × 950, which is half of a common monitor. Play seed 2 her way up to spring 6, and press "Match for me". With the page at the top, press Enter on "Welcome 8 pups", and then Tab twelve times.
- Right answer: Winnie's row comes into view, since her "Move away" has the focus. Someone who plays by keyboard has to see whom they're about to send away.
- What it did: the page didn't scroll, and no focus showed anywhere. Her button was at y = 916 to 942, behind the bar that covers 894 to 950. The last row in sight was Wick's. Enter sent Winnie away, with no question, since she's no last carrier. Undo is still offered.
- It also happens at 900 × 700 and at 911 × 512, which is the room that 1366 × 768 leaves at 150% zoom. In spring it hides "Match" and "Take a place" buttons, even in a wide window of 1280 × 560: press Enter on Wilf in that spring 6, and Tab to "Take Linus's place". It didn't happen at 1366 × 768.

**2. A patch's story can open with its name and its carriers scrolled out of sight.**

- Input: a window of 1024 × 768, with a mouse or a touch screen. Play seed 2 her way to the end. Pick Yew A6, scroll its story to the bottom, and then pick Bluebell C1.
- Right answer: the new story starts at its top, with "Bluebell C1" and "Dulcie, Elmo, Fudge, Isla and Max carry it." Who carries a patch is what picking it is for.
- What it did: the box stayed scrolled down. It showed only part of a line of mice, with no title, no carriers and no founder, until it was scrolled back by hand.
- At that size, 116 of that quilt's 198 stories need scrolling. At 1366 × 768, none does.

### For the owner to decide

1. **"Choose for me" has a rule that the player isn't told.** She won't send away one of the last four bucks or does, even if that costs a patch. README.md and "How to play" put her needless losses down to picking one at a time, but this happens with just one to pick. It's rare: once in 1,000 games where I moved spare bucks away by hand, and never in 900 others. To see it, play seed 463. Each spring, press "Match for me", and go twice down the nests adding a pup while crumbs last. Each autumn, while two or more must go, move away the first buck on the list with no gold number, if there is one, and then go on her way. In autumn 8, Hugo tops the list and would take nothing, but she picks Juno, and warns of Burdock A4.
2. **The boot dims the mice that "Take a place" offers.** In the ticket's case 2, Wilf's card offers Sorrel, Kit, Lark and Bea, and the boot dims all four as it does unsuitable mice. It lights up only Tilly and Nutmeg, whom he can't be matched with while every nest is taken.
3. **In a low window, the arrow keys choose patches that are off the screen.** At the end of seed 2, at 1366 × 625, pick Poppy A1 and press the down arrow ten times. Burdock A1 is chosen at y = 707, and the page hasn't scrolled. README.md promises only that a zoomed quilt follows them.
4. **One supper's tip covers the next supper's button.** In seed 2's autumn 6, at 1366 × 768, rest the pointer on Wilf's "Supper", and move straight down to Bea's. The tip stays over her button, and the first click only closes it.

### What I tried

- The keyboard: where the focus goes after each kind of move, Escape on cards and warnings, and Tab through both seasons at five sizes of window.
- Tablets and phones on their sides, low windows, and high contrast colors. Swiping over the quilt, dragging a zoomed one to its corner, the "Patches" link with Back, and sorting the last table by each column.
- Fast presses on a litter's + and on Undo, which all counted. Slow double clicks on "Welcome", and double clicks on a card's buttons, which made no second move.
- Storage that's blocked, two unreadable saves in a row, and saves with odd seeds or mice who don't exist. Each fault was reported, and both unreadable saves were kept.
- The twentieth generation with the processor slowed six times. A move took under half a second, and sewing the quilt 1.3 seconds.
