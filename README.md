# Eleven Families in a Boot

A game for the browser. The last mice of their kind live in a giant's boot with sixteen beds. Each of the eleven founders has a ribbon of one color, and every pup gets a shuffle of its parents' ribbons. You have twenty generations to keep as much of each founder alive as you can.

- **In spring,** make up to four matches, from the matchmaker's list or by picking a mouse, and share out the crumbs. A crumb feeds one pup, and cheese halves a litter's chance of frailty.
- **In autumn,** help grown mice move away until the rest have a bed. Old mice retire, though a supper keeps one for another generation. A gold number counts the patches that a mouse is the last carrier of.
- **At the end,** a quilt shows which of the founders' 198 stretches survive and who carries each, and you're told how the matchmaker would have done alone. Pick a patch to see the line that it came down, or replay the quilt from the start.

The game is saved in the browser after every move. It's written in Stet, whose pages are experimental, and it has only been tried in Chromium.

    stet run --watch    # serves it, and needs Node 22.15 or later
    stet test           # runs the tests, some of them in Chromium
    stet prove          # proves the claims
    stet release        # writes the site to site/dist

## Where the brief was silent

- A family starts from one founder. There are six does and five bucks, who are unrelated.
- A ribbon has two strands of three chromosomes, each of six stretches. A chromosome crosses over at most once on its way to a pup. Sex and fur have nothing to do with the ribbon.
- Half siblings count as siblings. The player can't match siblings or direct ancestors either, but cousins, aunts and uncles are allowed.
- A pup's chance of being frail is three times its parents' kinship, up to 90%. A frail mouse has one spring, and a hardy one three.
- A patch is lost when its last carrier leaves the boot. In autumn, a mouse who's retiring no longer counts as keeping a patch safe, so you're also warned about a mouse who shares one only with them.
- Any mouse who isn't retiring can move away, even a founder. Suppers and moves can be undone until the autumn ends, but births can't.
- The game ends early if the boot is empty.

## What's proved

These hold for every seed and every series of moves. They're about calls that return, so they don't rule out a panic.

- **Every stretch of a pup's ribbon comes from the same position in a parent:** one strand from its mother's ribbon, and the other from its father's. (pedigree.stet)
- **Kinship follows the textbook recurrence,** in whole parts of 2⁴¹. (pedigree.stet)
- **The matchmaker lists every eligible pair of single mice and no other, least related first.** (matchmaker.stet)
- **No pair on her list or in a nest shares a parent, or has one descended from the other,** by a line of any length. (matchmaker.stet, boot.stet, pedigree.stet)
- **No patch is lost unless the move that loses it names it as warned of,** whether mice move away or retire, alone or together. A lost patch never comes back. That the page shows you the warning is only tested. (boot.stet)
- **No spring begins with more mice than beds,** the nests never take more food than there is, and a refused move changes nothing. (boot.stet)
- **Closer kinship never lowers a litter's stated risk, and cheese never raises it.** That pups really are frail that often is only tested. (food.stet)
- **The present quilt has a square for every patch, which survives just when a mouse in the boot carries it.** Where just one of the mice who are staying carries it, that mouse is named as its last carrier, and otherwise none of them is. (quilt.stet)

## What's only tested

- That kinship never has to round, and agrees with a second way of working it out.
- That nobody is ruled out as a partner without cause, that a mouse has one nest at most, and that fair moves are accepted.
- That the shuffle is even, and what food, age and frailty do.
- Who carried a lost patch last, the line that a patch came down, and the quilts of earlier generations.
- The matchmaker's own plans, saving and undo.
- All that the page draws. Page tests read back the ribbons, the list, the warnings, the quilt and the totals. They also play a whole game, use two tabs at once, and press things at random.

## The code

It's all in site/src.

| Part | Files |
|-|-|
| The rules, which have no vars or views | family, ribbon, names, pedigree, food, boot, matchmaker, quilt, playthrough |
| The page's state | game |
| The picture of the boot | scene, scenery, seating, figures |
| The panel beside it | panel, spring, autumn, card, warning |
| The quilt and the ending | patchwork, cloth, finale, chart |
| The frame and its words | app, masthead, help, wording |

A saved game is its seed and its moves, which are played again when it's read. So a change to the rules, or to the order in which they draw random numbers, changes saved games or makes them unreadable.

The page uses Stet's look, dialogs, toasts, tooltips and icons, extra/zoomable for the quilt, and extra/data_table for the table at the end. Three parts that might have fitted were left:

- extra/undo keeps its history in memory. Here the saved moves already are a history, and one that outlasts a reload.
- widgets/list_keys moves along one axis, and the quilt's arrow keys need two.
- extra/data_table isn't used for the matchmaker's list or autumn's, since their order is the advice, and they have no columns to sort by.
