# Eleven Families in a Boot

A game for the browser. The last mice of their kind live in a giant's boot with sixteen beds. Each of the eleven founders has a ribbon of one color, and every pup gets a shuffle of its parents' ribbons. You have twenty generations to keep as much of each founder alive as you can.

- **In spring,** make up to four matches, from the matchmaker's list or by picking a mouse, and share out the crumbs. A single mouse can also take another's place in a nest. A crumb feeds one pup, and cheese halves a litter's chance of frailty. "Their last spring" shows the mice whose patches will retire with them, and a forecast says how many of those patches the nests should save.
- **In autumn,** help grown mice move away until the rest have a bed. Old mice retire, though a supper keeps one for another generation. A gold number counts the patches that a mouse is the last carrier of.
- **At the end,** a quilt shows which of the founders' 198 stretches survive and who carries each, and you're told how the matchmaker would have done alone. Pick a patch to see the line that it came down, or replay the quilt from the start.

The game is saved in the browser after every move. It's written in Stet, whose pages are experimental, and it has only been tried in Chromium.

    stet run --watch    # serves it, and needs Node 22.15 or later
    stet test           # runs the tests, some of them in Chromium
    stet prove          # proves the claims
    stet release        # writes the site to site/dist

## Where the brief was silent

- A family starts from one founder. There are six does and five bucks, who are unrelated.
- A ribbon has two strands of three chromosomes, each of six stretches. A chromosome crosses over at most once on its way to a pup. Sex and fur have nothing to do with the ribbon.
- Half siblings count as siblings. The player can't match siblings or direct ancestors either, but cousins, aunts and uncles are allowed.
- A pup's chance of being frail is three times its parents' kinship, up to 90%. A frail mouse has one spring, and a hardy one three.
- In spring, a patch is on its last chance when every mouse who carries it retires that autumn, even if they have nests. "Their last spring" counts those patches, shows just the mice who carry any, and names each family that has nothing else left. Beside its gold number, each mouse there shows how many more it shares only with other retiring mice, and its card says which and with whom.
- A screen reader hears each mouse's numbers in "Their last spring", and whether it has a nest.
- From 320 pixels wide, the page never scrolls sideways. On a small phone the season's buttons get narrower and then lose their icons, but keep their height, and a card's "Move away" or "Supper" goes below the name.
- In a window of at least 320 × 500, the page scrolls if it has to, to show the name on a card that's just been opened or a button that Tab has reached, clear of the forecast and the season's buttons. Once the focus has moved, only its own tip shows until the pointer moves too.
- On a phone, each of autumn's rows has its ribbon on a line of its own, and so does a retiring mouse's.
- A patch is lost when its last carrier leaves the boot. In autumn, a mouse who's retiring no longer counts as keeping a patch safe, so you're also warned about a mouse who shares one only with them. That warning names them.
- Any warning names each retiring mouse who has some of its patches and could be served a supper now, with how many that supper alone would keep, and says that the mouse would need a bed. It calls its patches gone for good only if there's no such mouse.
- A lost patch's story names every carrier who left in the autumn when it was lost, and whether each retired or moved away, in earlier quilts and at the end too. Its square, and the line that it came down, show the last to leave, or the youngest of those who left last together.
- Any mouse who isn't retiring can move away, even a founder. Suppers and moves can be undone until the autumn ends, but births can't.
- "Choose for me" picks one mouse at a time, so she can rarely lose a patch that another choice would have kept. She also keeps four does and four bucks if she can, even at the cost of a patch. The player is warned, as for any other move.
- A newly picked patch's story starts at its top.
- A zoomed quilt follows the arrow keys at the same zoom, moving just enough to show all of the chosen patch. A click doesn't move it.
- The game ends early if the boot is empty.
- One game is kept, and starting another asks first, even once it's finished. If another tab plays on while a question is open, a yes to it does nothing, and the player is told.
- If the save can't be read, the page says so and starts a new boot. The old text is kept in the browser's storage, under "boot.unread". A browser that's killed can lose its last minute of moves.

## The forecast

A last-chance patch is saved if any pup born that spring gets it. Its chance is the true probability of that, given the nests as they stand, and the forecast is the sum of those chances. Cheese, frailty, suppers and beds don't change it, and it neither reads nor changes the game's luck. A spring with no last chances shows none of this, and nor does its autumn.

- The forecast, and how many last chances have no chance, stay in view beside spring's buttons. "Their last spring" can list every patch by its chance, lowest first. All those that read "over 99%" are one group.
- A nest shows the forecast less the forecast without it, so nests that could save the same patch don't add up to the whole. It shows what another pup would add if it can be given one now, and a pair shows what "Match" would add, with the litter that it would get. An amount of exactly nothing isn't shown.
- Each family that "Their last spring" names shows the chance that any pup gets any of its patches, allowing for stretches that travel together.
- If such a family has no chance, welcoming the pups or skipping the spring asks first, even if no match could be made. The question names just those families and the crumbs that will be left, and takes the place of "A spring with no pups?".
- In spring, a last-chance patch's story gives its chance. Earlier quilts give none.
- Autumn says how many of the last chances the pups got, and what was forecast. A pup who has since moved away still counts, and a supper doesn't.
- Chances are in whole percents and amounts in tenths of a patch, rounded half up, and only for showing. Only a certainty reads 100%, and anything else that would is "over 99%". An amount above nothing that would read 0.0 is "under 0.1".

## Taking a place

In spring, a single doe can take the place of a nest's doe, and a single buck that of its buck, unless the new pair would be siblings or one would descend from the other. It needs no empty nest and no spare crumb.

- The mouse's card lists those places under "Take a place", above its partners, or has no such list if there are none. The least related pair comes first, by exact kinship, and ties are in the order of the nests.
- A row shows the new pair, its kinship, its chance of frailty given that nest's cheese, and a button that names who steps out.
- It also says in words whether the forecast would rise or fall, and by how much, unless that's exactly nothing. The size is rounded like any amount, and the forecast moves by just that amount, before rounding.
- While a single mouse's card is open in spring, the boot lights just that mouse and those that it could be paired with, whether they're single or in a nest, and dims the rest. Each of those shows their kinship, above its heart if it has a nest. The card of a mouse who has a nest dims nobody.
- The button closes the card and asks nothing, even if a family is left with no chance. That question still comes when the spring ends.
- One mouse changes, in one nest, and the one who stepped out is single again. The nest keeps its position, its pups and its cheese, even if the new pair has no need of cheese. The other nests and the crumbs stay as they were.

## What's proved

These hold for every seed and every series of moves. Most are claimed against rulebook.stet, which states the rules a second time and uses none of the game's functions or limits. Read it to see just what they mean.

The proofs cover what the game works out. **That the page shows it rightly, and that each button makes the move that it describes, are only tested.**

**Ribbons and kinship** (pedigree.stet, boot.stet, food.stet)

- Each founder's ribbon is all of its own color, and every other mouse has parents.
- Every stretch of a pup's ribbon comes from the same position in a parent: one strand from its mother's ribbon, and the other from its father's. Each chromosome is shuffled in one of the twelve ways that the forecast counts.
- Each nest has just the pups that it was fed for, and their parents are its pair. No mouse's record ever changes.
- Every pup's parents are a doe and a buck who share no parent, and neither of whom descends from the other, by a line of any length.
- Kinship follows the textbook formula. That it never has to be rounded is only tested.
- Unrelated mice run no risk of frail pups. Closer kinship never lowers the risk, and cheese never raises it. Up to a kinship of 30%, each further 1% raises it. The size of the risk, that cheese halves it, and that each litter really runs its own parents' risk are only tested.

**The matchmaker** (matchmaker.stet)

- She ranks every eligible pair of single mice once, and no other, least related first. So she never suggests siblings or direct ancestors.
- The nests and the leavers that she suggests are always accepted, and she frees just enough beds. That she fills any nests, and chooses well, is only tested.

**Moves** (boot.stet, matchmaker.stet)

- A move is accepted just when the rules allow it, and a refused one changes nothing.
- A mouse has one nest at most. There are never more than four nests, or more food in them than there is, and no spring begins with more than sixteen mice.
- Nobody comes but the pups, and nobody goes but those who are sent away or retire. A frail pup gets one spring, a hardy one three, and a supper one more.
- A pup costs one crumb, and cheese or a supper two. New crumbs come only with a spring.
- From any state, taking the matchmaker's advice brings the game to its end, which comes after the twentieth autumn or when the boot is empty.

**Last chances** (last_chance.stet)

- Any patch that would be lost by skipping a spring, serving no supper and moving nobody is among that spring's last chances, and is listed for each mouse who has it.
- "Their last spring" counts just the patches whose carriers all retire that autumn, each once. It names just the mice who carry any, and just the families that have nothing else left.
- Each of those mice has its last chances split into the ones that no other mouse has, and the ones that it shares. Whom it shares them with is only tested.

**The forecast** (odds.stet, forecast.stet, pedigree.stet, app.stet)

- It gives a chance for just the last-chance patches, each once, and for just the families that have nothing else left.
- No pup ever gets a patch or a family that had no chance, and some pup always gets one that was certain.
- A patch has no chance just when no matched mouse has it, and is certain just when one has it on both strands. A family has no chance just when no matched mouse has any of it.
- The chances in between are only tested, against a count of every strand that a parent could give, against thousands of real shuffles, and over forty whole games.
- It depends only on the mice, the nests, the season and the generation. It neither knows the game's luck nor changes it.
- Any change to the nests moves the forecast by just the amount that was worked out for that change, before rounding.
- Once the page has found a family with no chance, it ends the spring only after a yes. Finding those families in this spring's forecast, and asking the right question, are only tested.
- The rounding, the count of patches with no chance, and autumn's count of what the pups got are only tested.

**Taking a place** (places.stet)

- A mouse is offered a nest just when it's single and could be matched with one of that nest's two. Each is offered once, least related first, with ties in the order of the nests.
- A place that's offered is always accepted. It changes one mouse in one nest, and leaves the other nests, their order, the pups, the cheese and the crumbs as they were. The mouse who steps out is single again, and no other loses its nest.
- The forecast then moves by just the amount that was worked out for that place, before rounding.
- Two mice have a kinship to show in the boot just when they could be a pair, with or without nests (matchmaker.stet). For a single mouse and one in a nest, that's just when a place beside it is offered, and the two kinships are the same. That the boot lights those mice, and only for a single mouse's card in spring, is only tested.

**The warning** (boot.stet, farewell.stet, app.stet)

- No patch is lost without a warning that names it, whether mice move away or retire, alone or together. Only the warning's dialog can make such a move, and only the move that it's about. That it waits for "Say goodbye" is only tested.
- No later move brings a lost patch back, though Undo can. Undo and reading a save play old moves again without warning.
- A warning names just the patches that its leavers have and that no other mouse who's staying has. It names just the leavers who carry any of them, and just the families that have nothing else left.
- It also names just the retiring mice who have any of its patches, and offers each a supper just when that can be served. That supper keeps just as many of the patches as the warning said.

**Starting again** (app.stet, game.stet)

- The save is written only by a move, an undo or a new start.
- Once the page has found that a game has any moves, it starts again only after a yes. Finding that, and asking the right question, are only tested.
- Every question but the warning goes through one check, which drops a yes if another tab has played on. That the check works is only tested, and so is that an open warning closes when another tab plays on.

**The present quilt** (quilt.stet)

- It has one square for each patch, which survives just when a mouse in the boot carries it.
- A square has all its carriers who are staying, and calls one the last carrier just when no other is staying. If none is staying, it has those who are retiring, or else the last of its carriers to have left.

**Where the proofs stop**

- Making a move, the matchmaker's advice and finding the places never panic, unless the stack or memory runs out. That the forecast, the quilt and the page never panic is only tested.
- The proofs take Stet's libraries on trust, and those about dialogs rest on its experimental model of a page.

## What's only tested

Besides what's named above:

- That a game starts as it should, that the shuffle is even, and which harvest comes.
- How the matchmaker breaks ties, and the gold numbers on her list.
- The quilt's totals, the line that a patch came down, who left with a lost patch, and the quilts of earlier generations.
- That a zoomed quilt follows the arrow keys, and that a story starts at its top.
- Saving, undo and damaged saves. A whole saved game is kept in samples/, and has to go on ending the same way.
- All that the page draws. Page tests read back the ribbons, the list, the places, who is lit in the boot, the last chances, the forecast, the warnings, the gold numbers, the quilt and the totals, both early in a game and late in a careless one. The warnings are compared with a plain version that reads the ribbons for itself, and their offers with what each supper really keeps. The forecast's amounts are compared with a plain version too, and the places with those found by parting each pair and matching again. The tests also check that the forecast stays in view on a phone, that a place's words aren't squeezed there, that a warning opens at its title in a small window, and that each tip can be focused or is in "How to play". They play a whole game, use two tabs at once, and press things at random.
- That the page fits. Each kind of screen is tried at nine widths, with and without a touch screen. The tests' browser has no scroll bars, so a window of 305 stands for one of 320 that has them.
- That a card's name and the focused button are in sight. The tests tab both ways through each kind of screen in two low windows, and open cards from the boot and from "Their last spring". They look for the window's edge, the edge of a box that scrolls and the season's buttons, and for tips in the boot, but not for a toast.

## The code

It's all in site/src.

| Part | Files |
|-|-|
| The rules, which have no vars or views | family, ribbon, names, pedigree, food, boot, last_chance, odds, forecast, farewell, matchmaker, places, quilt, playthrough |
| The same rules, for the claims alone | rulebook |
| The page's state | game |
| The picture of the boot | scene, scenery, seating, figures |
| The panel beside it | panel, spring, prospects, autumn, card, warning |
| The quilt and the ending | patchwork, cloth, finale, chart |
| The frame and its words | app, masthead, help, wording |

A saved game is its seed and its moves, which are played again when it's read, and up to the births for autumn's count of what the pups got. So a change to the rules, or to the order in which they draw random numbers, changes saved games or makes them unreadable. `stet check` can't tell such a change from a new claim on `Boot` or `Pedigree`, and asks for `stet accept` with `Playthrough:same` after either. Vouch for that only if the rules are as they were, and see that the sample's test still passes.

The page uses Stet's look, dialogs, toasts, tooltips and icons, extra/zoomable for the quilt, and extra/data_table for the table at the end. Three parts that might have fitted were left:

- extra/undo keeps its history in memory. Here the saved moves already are a history, and one that outlasts a reload.
- widgets/list_keys moves along one axis, and the quilt's arrow keys need two.
- extra/data_table isn't used for the matchmaker's list, the places or autumn's list, since their order is the advice, and they have no columns to sort by.
