# Eleven Families in a Boot

This is a matchmaking game for the browser. The last mice of their kind live in a giant's boot that has only sixteen beds, and you have twenty generations to keep something of all eleven founding families alive.

Each founder has a *ribbon* of chromosomes in its own color, and every pup gets a shuffle of its parents' ribbons. One stretch of one founder's ribbon is called a *patch*. There are 198 patches, and each lasts for as long as a mouse in the boot carries it. At the end, a quilt shows which ones survive and who carries them, and you're told how the matchmaker would have done alone.

## Start the game

You need Stet, and Node 22.15 or later. Run this in the project's folder, and open the address that it prints.

    stet run --watch

The game is saved in the browser after every move. Stet's pages are experimental, and this one has only been tried in Chromium.

## Play a first generation

Each generation has a spring, when you match mice and share out the food, and an autumn, when you settle who stays. These steps go the same way in every new game. If a game is already under way, press "New boot" first.

1. Press **Match for me**. The matchmaker fills the four nests, starting with Poppy & Rowan, and spends your 8 crumbs on two pups for each.
2. Press **Welcome 8 pups**. Autumn comes, and there are now too many mice, so the page says "Help 3 mice move away."
3. Find Clover near the bottom of the list, and press **Move away** beside her. She has had no pups, so you're warned that "Clover is the last carrier of 18 patches". Press **Not yet** to keep her.
4. Press **Choose for me**. The page says "Poppy, Rowan and Primrose moved away." Nothing is lost, since their pups carry all of their patches.
5. Press **Next spring**. Generation 2 begins, with all 11 families and all 198 patches.

Now try making matches yourself, from the list or by picking a mouse. A mouse's gold number counts the patches that it's the last carrier of, so give those mice pups before they retire. "How to play" explains the rest.

## What is proved

The game's brief, SPEC.md, has three rules. Each is proved for every game and every series of moves, in the files that are named after it.

1. **Every stretch of a pup's ribbon comes from the same position in a parent.** One strand comes from its mother's ribbon, and the other from its father's (pedigree).
2. **The matchmaker ranks eligible pairs by kinship, and never suggests siblings or direct ancestors.** She lists every eligible pair of single mice once, and no other, with the least related first. Kinship follows the textbook formula (matchmaker, pedigree).
3. **You are warned before a last carrier leaves.** No patch is lost without a warning that names it, whether mice move away or retire, alone or together. Only the warning's dialog can make such a move, and only the move that it's about. Undo and reading a save play old moves again without warning (boot, farewell, app).

These are proved as well:

- **Births** (pedigree, boot, food). A founder's ribbon is all of its own color, every other mouse has parents, and no mouse's record ever changes. Each nest has just the pups that it was fed for, born to its own doe and buck, who are never siblings or direct ancestors. Each chromosome is shuffled in one of the twelve ways that the forecast counts. Unrelated mice run no risk of frail pups, closer kinship never lowers the risk, and cheese never raises it. Up to a kinship of 30%, each further 1% raises it.
- **Moves** (boot). A move is accepted just when the rules allow it, and a refused one changes nothing. The numbers of nests and beds, the prices and the lifespans are those given in this file. No mouse has two nests, no food is promised that isn't there, and new crumbs come only with a spring. Nobody comes but the pups, and nobody goes but those who are sent away or retire. No later move brings a lost patch back, though Undo can.
- **Advice** (matchmaker). The matchmaker's advice is always accepted, frees just enough beds, and brings any game to its end. That advice, making a move and finding the places never panic, unless the stack or memory runs out.
- **Last chances** (last_chance, forecast). The forecast has just the last-chance patches, each once, the mice who carry any, and the families with nothing else left. It tells each mouse's gold patches from its shared ones. Whatever would be lost by skipping the spring and doing nothing in autumn is listed for each mouse who has it.
- **Chances** (odds, forecast). A patch or a family has no chance just when no matched mouse has any of it, and a patch is certain just when one has it on both strands. The births never contradict either. The forecast depends only on the mice, the nests, the season and the generation, and a change to the nests moves it by just the amount that was worked out, before rounding.
- **Places** (places, matchmaker). A mouse is offered just the places that the rules allow, each once and in order. Each is accepted, and changes one mouse in one nest and nothing else. Two mice have a kinship to show in the boot just when they could be a pair, and it agrees with the places.
- **Warnings** (farewell). A warning names just the patches that its leavers have and no other staying mouse has, the leavers and retiring mice who have any of them, and the families with nothing else left. It offers a supper just when one can be served, and that supper keeps just as many patches as it said.
- **The present quilt** (quilt). Each patch has one square, which survives just when a mouse in the boot carries it. The square has all its carriers who are staying, or else those who are retiring, or else the last to have left. It calls one the last carrier just when no other is staying.
- **Questions** (app, game). Once the page has found a family with no chance, it ends the spring only after a yes. Once it has found that a game has moves, it starts again only after a yes. Every question but the warning goes through one check for a changed game. Only a move, an undo or a new start writes the save.

Most of the claims are made against rulebook.stet, so read that to see just what they mean. They take Stet's libraries on trust, and those about dialogs rest on its experimental model of a page.

## What is only tested

The proofs cover what the game works out. **That the page shows it rightly, and that each button makes the move that it describes, are only tested.** For the three rules, that means drawing the ribbons, showing the matchmaker's list, and waiting for "Say goodbye". The tests read the page back early and late in a game, and compare it with slow, plain versions of the rules. They also play whole games, use two tabs at once, and press things at random.

These are only tested as well:

- **Births.** How a game starts, which harvest comes, that the shuffle is even, and that kinship never has to be rounded. The size of each litter's risk of frailty, that cheese halves it, and when cheese is offered.
- **Advice.** That the matchmaker fills any nests and chooses well, how she breaks ties, and the gold numbers on her list.
- **Chances.** Those between nothing and a certainty, which are compared with a count of every possible strand, with thousands of shuffles and with forty games. The rounding, the count of patches with no chance, whom a patch is shared with, and autumn's report.
- **The quilt.** Its totals, its earlier generations, the line that a patch came down, and who left with a lost patch.
- **Questions.** Finding the families with no chance, seeing that a game has moves, and asking the right question. Dropping a yes, or closing a warning, once another tab has played on.
- **Saves.** Saving, undo and damaged saves. A whole game in site/src/samples has to go on ending the same way.
- **Layout.** All of "The screen and the keyboard" below, at nine widths, with and without an emulated touch screen.
- **Panics.** That the forecast, the quilt and the page never panic.

## The rules

### Mice and ribbons

- Each family starts from one founder. There are six does and five bucks, who are unrelated.
- A ribbon has two strands of three chromosomes, each of six stretches. A chromosome crosses over at most once on its way to a pup. Sex and fur have nothing to do with the ribbon.
- A pup's chance of being frail is three times its parents' kinship, up to 90%. A frail mouse has one spring, and a hardy one three, and then it retires.
- The game ends after the twentieth autumn, or earlier if the boot is empty.

### Matches and food

- A spring has up to four nests, each with a doe, a buck and up to four pups. Neither you nor the matchmaker can match siblings, half siblings or direct ancestors, but cousins, aunts and uncles are allowed.
- A pup costs one crumb. Cheese costs two and halves a litter's chance of frailty, so it isn't offered to a pair who run no risk.
- A single mouse can take the place of one of its sex in a nest, if the new pair could be matched. It needs no empty nest or spare crumb. The mouse who steps out is single again, and nothing else changes, so the nest keeps its position, its pups and even cheese that it no longer needs.
- A mouse's card lists any such places under "Take a place", above its partners. The least related pair comes first, by exact kinship, and ties are in the order of the nests. A row shows the new pair, its kinship and its chance of frailty given that nest's cheese. Its button names who steps out, closes the card, and asks nothing, even if a family is left with no chance.
- While a single mouse's card is open in spring, the boot dims all but that mouse and those that it could be paired with, whether they're single or in a nest. Each of those shows their kinship, above any heart. The card of a mouse who has a nest dims nobody.

### Last chances and the forecast

- In spring, a patch is on its *last chance* when every mouse who carries it retires that autumn, even if they have nests. A spring with no last chances shows none of what follows, and nor does its autumn.
- Such a patch is saved if any pup born that spring gets it. Its chance is the true probability of that, given the nests as they stand, and the *forecast* is the sum of those chances. Cheese, frailty, suppers and beds don't change it, and it neither reads nor changes the game's luck.
- "Their last spring" counts those patches, and shows just the mice who carry any. Beside its gold number, each mouse shows how many more it shares only with other retiring mice, and its card says which and with whom.
- It names each family that has nothing else left, with the chance that any pup gets any of its patches, allowing for stretches that travel together.
- It can list every patch by its chance, lowest first, with all those that read "over 99%" in one group. A patch's story gives its chance too, though not in an earlier quilt.
- A nest shows the forecast less the forecast without it, so nests that could save the same patch don't add up to the whole. It also shows what another pup would add, if it can be given one now. A pair shows what "Match" would add, with the litter that it would get, and a place says in words how far the forecast would rise or fall. An amount of exactly nothing isn't shown.
- Chances are in whole percents and amounts in tenths of a patch, rounded half up, and only for showing. Only a certainty reads 100%, and anything else that would is "over 99%". An amount above nothing that would read 0.0 is "under 0.1".
- If a family has no chance, welcoming the pups or skipping the spring asks first, even if no match could be made. The question names just those families and the crumbs that will be left, and takes the place of "A spring with no pups?".
- Autumn reports how many of the last chances the pups got, and what was forecast. A pup who has since moved away still counts, and a supper doesn't.

### Leaving the boot

- In autumn, mice move away until the rest have a bed. Any mouse who isn't retiring can move away, even a founder.
- A supper costs two crumbs, and keeps a retiring mouse for one more generation, once. Suppers and moves can be undone until the autumn ends, but births can't.
- A patch is lost when its last carrier leaves the boot. In autumn, a retiring mouse no longer keeps a patch safe, so you're also warned about a mouse who shares one only with retiring mice. That warning names them.
- Any warning names each retiring mouse who has some of its patches and could be served a supper now, with how many that supper alone would keep, and says that the mouse would need a bed. It calls its patches gone for good only if there's no such mouse.
- "Choose for me" picks one mouse at a time, and keeps four does and four bucks if it can, even at the cost of a patch. You're warned as for any other move.

### The quilt

- You can pick a patch to read its story and see the line that it came down, or replay the quilt from the start.
- A lost patch's story names every carrier who left in the autumn when it was lost, and whether each retired or moved away, in earlier quilts and at the end too. Its square and its line show the last to leave, or the youngest of those who left last together.

### Saved games

- One game is kept. Once it has a move, starting another asks first, even if it's finished.
- If another tab plays on while a question is open, a yes does nothing, and you're told so.
- If the save can't be read, the page says so and starts a new boot. The old text is kept in the browser's storage, under "boot.unread".

### The screen and the keyboard

- From 320 pixels wide, the page never scrolls sideways or squeezes a place's words. On a phone, each of autumn's rows has its ribbon on a line of its own, as does each retiring mouse. On a small one, the season's buttons get narrower and then lose their icons, but keep their height, and a card's "Move away" or "Supper" goes below the name.
- The forecast, and how many last chances have no chance, stay in view beside spring's buttons.
- In a window of at least 320 × 500, the page scrolls a newly opened card's name, or the button that Tab has reached, clear of the forecast and the season's buttons.
- A warning opens at its title, and a newly picked patch's story starts at its top.
- A zoomed quilt follows the arrow keys at the same zoom, moving just enough to show all of the chosen patch. A click doesn't move it.
- Each tip can be focused, or else is in "How to play". Once the focus has moved, only its own tip shows until the pointer moves too.
- A screen reader hears each mouse's numbers in "Their last spring", and whether it has a nest.

## Known limits

- A browser that's killed can lose its last minute of moves, and a game that's been replaced can't be got back.
- Spring's question can mention suppers for a mouse who has had hers.
- "Choose for me" can, rarely, lose a patch that another choice would have kept.
- A supper's tip can cover the next supper's button, and a toast isn't kept clear of the focus.
- In a low window, the page doesn't follow the arrow keys down the quilt.

## Working on the code

    stet test       # runs the tests, which takes minutes and needs Chromium
    stet prove      # proves the claims
    stet release    # writes the site to site/dist

The code is all in site/src. The files of rules have no vars or views, and game.stet has the page's state. A file's tests and styles are beside it, under the same name.

| Subject | Rules | Page |
|-|-|-|
| Mice and the boot | family, ribbon, names, pedigree, boot | scene, scenery, seating, figures, card |
| Spring's buttons and questions | | spring |
| Nests and food | food, plans | nests, couple |
| The matchmaker | matchmaker | ranking |
| Taking a place | places | take_a_place |
| Last chances and the forecast | last_chance, forecast, odds | their_last_spring, prospects |
| Autumn, its report and its warnings | farewell | autumn, warning |
| The quilt and the ending | quilt | patchwork, cloth, finale, chart |
| Saving, and the page's frame | playthrough | app, masthead, panel, help, wording |

These files aren't part of the game itself:

- rulebook.stet states the rules a second time, for the claims. It, the other spec functions and the tests' plain versions are meant to repeat the code that they check, so keep them separate from it.
- promises/ is only there to be proved. A claim that restates a rule shares its mistakes, so these functions check that what the player was told comes true.
- games.tests has the games that tests start from, as in `her_moves(2, :autumn(6))`. helpers.tests opens and reads the page, and plain.tests has the plain versions that several files use.
- layout.tests checks what fits and what stays in sight on every kind of screen.

A saved game is its seed and its moves, which are played again when it's read. So a change to the rules, or to the order in which they draw random numbers, changes saved games or makes them unreadable. `stet check` can't tell such a change from a new claim on `Boot` or `Pedigree`, and asks for `stet accept` with `Playthrough:same` after either. Vouch for that only if the rules are as they were, and see that the sample's test still passes.

The page uses Stet's look, dialogs, toasts, tooltips and icons, extra/zoomable for the quilt, and extra/data_table for the table at the end. Three parts that might have fitted were left:

- extra/undo keeps its history in memory. Here the saved moves already are a history, and one that outlasts a reload.
- widgets/list_keys moves along one axis, and the quilt's arrow keys need two.
- extra/data_table isn't used for the matchmaker's list, the places or autumn's list, since their order is the advice, and they have no columns to sort by.
