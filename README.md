# Help My Household Could Get

A benefits screener in which each of six made-up programs counts the household differently.

Say who lives with you, who shares meals and who depends on whom, and then answer some questions about income and costs with rough ranges. The page lists the likely, undecided and unlikely programs, and draws your home with the people that each one counted lit up. **How we counted** gives the reason for each person, each income and each cost, and any answer can be changed. **See an example** opens a finished interview.

There's no server. An advice center's computer is shared, so a visit is kept only in its own tab, and **Start over** erases it.

    stet run --watch    # serves it at http://127.0.0.1:8080, with Node 22.15 or later
    stet test           # runs the tests, some of which need Chromium, and with --scripts those in test/
    stet prove          # proves the claims
    stet release        # writes the site to site/dist

The browser's Back and Forward show the tab's visit as it was last left, but for one path under [Limits](#limits). **Start over** also takes away any notices, and Undo never brings back anything erased. Undo lasts until the page is reloaded, or until she leaves it and it's opened again in any tab.

A browser can hold old copies of a tab's storage. To know them, the device keeps a random id for each of its last 100 visits, with how often it was changed or that it was erased, and nothing that she said. So **Start over** erases a visit from a duplicate of its tab too.

It's written in Stet, whose pages are experimental. It has only been tried in Chromium.

## Limits

- **Board, child support or other income from someone who depends on a counted person is left out,** even if they pay it from their own earnings. The page can't tell which money pays it, and the brief forbids counting any twice.
- **A payment is left out whenever its payer is counted,** even if the program doesn't count the income that it's paid from, as Family Boost doesn't count a pension.
- **Three incomes aren't asked about,** and the results say so: board paid to anyone but the visitor or her spouse or partner at home, child support paid to a parent under 18, and the other income of anyone under 18.
- **Each person has one amount of child support, with one payer at most.** If several people pay, she's told to give the total and name nobody. So that nothing is counted twice, that total leaves out any from family at home, from anyone who shares her meals, and from their dependents. A program that doesn't count such a payer misses their part.
- **Each adult has one amount of other income too, with one payer at most.** If several people pay, she's told to give the total, name nobody, and leave out any from people on her list. A program that doesn't count such a payer misses their part.
- **Rent or child care that's paid to someone listed isn't added to their income,** and the results say so. She's told to leave it out wherever pay is ticked, given or changed, if anyone else is listed. So a program that counts them, but not the payer, misses it, unless it's board to her or her partner.
- **Rent that passes through anyone but her or her spouse or partner at home can be missed.** That person is asked for just their own share, and a share that's handed to them doesn't come off for a program that counts them. That can make a program unlikely when it shouldn't be. And a share that's handed to her or her partner comes off twice if she doesn't name them.
- **She needn't name a listed payer.** If she doesn't, a program that counts them counts that money twice, which can make it unlikely when it shouldn't be.
- **A name of 24 very wide letters,** such as W, makes the results scroll sideways on a narrow phone.
- **A visit doesn't expire.** One that's left in an open tab stays until someone starts over, and it comes back if the browser is closed and then restores its tabs.
- **Back can reach an old copy of a visit,** if she has been to another page of this site as well as another site, and opened the page again since. Chromium then gives the page an old copy of the tab's storage, and the latest is out of reach, since no copy of her answers is kept outside the tab, even an encrypted one. A copy from before **Start over** is erased unseen, along with any visit that was begun since. Any other that has answers in it is shown under a warning that tells her to go forward again.

Any of the first six can make a program likely when it shouldn't be.

## Where the brief was open

- **Income after costs is the only test.** Any other condition could rule a program out while the income was still on both sides of its limit, which the brief forbids.
- **A limit "falls inside" her ranges** when exact figures for them could settle the program, on its income after costs, while whatever she couldn't say stays unknown. An income that equals the limit is within it. Once she doesn't have one exact figure, she's asked for others only if they could settle a program without it.
- **"I don't know" is never taken for zero.** That income could be anything, so the programs that count it can't be likely. **Not sure** says it of one line in a list, in place of a tick, and no amount is asked. A line with neither mark is None.
- **Board is asked about as income when it's paid to the visitor,** or to her spouse or partner at home. It's all treated as paid to her, with one amount for each payer, even by a program that doesn't count the partner. Only an adult at home who isn't her spouse or partner can pay it. If her partner at home changes later, her answers about board stay, and she's told to check them.
- **A child under 14 can have only a pension or disability benefit,** and someone aged 14 to 17 can have pay too. A benefit in a child's name goes under that child alone, and counts as any other pension does. One question, after the one about board, covers the children under 14.
- **The first guesses** are that all but a housemate or friend share her meals, and that just her children under 18 depend on her. She needn't confirm them, and she's told if a correction changes one. Whoever depended on a removed person gets the first guess about support again, and a notice says on whom each now depends.
- **The visitor is an adult,** with one spouse or partner at most. Each person depends on one other at most.

## The programs

| Program | Who it counts, besides you | Income that it leaves out | Monthly limit, and for each extra person | Worth, and for each extra person |
|-|-|-|-|-|
| Full Pantry | Those at home who share meals, and a spouse or child under 18 at home | Pay earned under 18 | $1,680 + $590 | $180 + $95 |
| Warm Home | Everyone at home | Child support | $1,960 + $610 | $55 + $10 |
| Clinic Card | A spouse, and anyone linked to either of you by support, wherever they live | Child support | $1,790 + $640 | $120 + $60 |
| Steady Roof | A partner and relatives at home | Unemployment benefit, pay earned under 18 | $1,830 + $310 | $310 + $45 |
| Family Boost | A partner at home, and anyone under 18 there who is your child or depends on either of you | Pensions, pay earned under 18 | $1,120 + $410 | $150 + $85 |
| Fair Fare | A spouse at home | Child support, board | $2,540 + $880 | $48 + $48 |

The claims repeat this table on purpose, in `belongs`, `should_treat`, `published_limit` and `published_worth`. To change a program, change the table, the code and those.

## Child support

It goes under the adult who gets it, wherever its payer lives. Full Pantry, Steady Roof and Family Boost count it.

- **She may name its payer** wherever she gives or changes the amount. That can be any listed adult but the one who gets it, including herself. It starts as nobody on her list, and so does any in a visit that was saved earlier.
- **A program that counts the payer leaves it out,** as it does board, since it's the payer's own income changing hands and the brief forbids counting that twice. So does one that counts someone on whom the payer depends. With any other payer, or none named, it counts in full.
- **The name stays if she doesn't know the amount,** and goes if it becomes None.
- **Removing the payer, or correcting them to under 18, makes it unasked again.** Undo doesn't bring back a payer who is under 18.

## Other income

Each adult's list ends with it. It's for regular money such as alimony, interest or rent from property elsewhere, and she's told that rent, board or child care from someone listed doesn't go there. Every program that counts the person counts it. It isn't pay, so child care doesn't come off it. A visit that was saved earlier opens with it unasked.

**She may name its payer,** under all the same rules as for child support.

## The costs

Each program compares its limit with the income **after costs**. There are three, all monthly: what each adult at home pays of the **rent** or mortgage, **child care** for each child under 14, and each person's **medical bills** that insurance doesn't cover. A program takes off only the costs of people whom it counts.

| Program | Rent, all shares together | Child care, each child | Medical bills, each person |
|-|-|-|-|
| Full Pantry | The part over $600, but $400 at most | Up to $300 | Up to $200, if 65 or older |
| Warm Home | No | No | Up to $200, if 65 or older |
| Clinic Card | No | No | Up to $250 |
| Steady Roof | The part over $500, but $700 at most | Up to $300 | No |
| Family Boost | No | Up to $400 | No |
| Fair Fare | No | No | No |

- **For her and her spouse or partner at home, rent is all that they pay,** including what others at home hand them toward it. For anyone else it's their own share. She's told to name whoever a share is handed to, so that it doesn't come off twice. An amount that she has given stays if her partner changes.
- **Child care, all together, never takes off more than the pay** that the program counts, and the income after costs is never below zero.
- **She may name who gets a share of rent, or a child's care.** That can be anyone listed but the person whose cost it is. A program that counts them takes none of it off, and she's told to leave it out of their pay. The name stands even if she doesn't know the amount, and goes if the cost becomes None.
- **A cost that's unasked or not known could be anything,** and is never taken for zero. A visit that was saved before there were costs opens with them unasked.
- **Costs are asked about after the rough incomes, and before any exact figure:** rent, then child care, then medical bills. Each has one list of people, and then their amounts.
- **A cost is asked about just while the answer could change what an undecided program takes off.** That holds even if an unknown income keeps the program undecided whatever she says.
- **Exact figures go by the income after costs.** The widest range is first, and an income goes before a cost that's as wide. A figure that couldn't move the income after costs, such as pay that child care wholly cancels, is neither asked for nor named as missing.
- **Removing someone forgets their costs,** and any that were paid to them.

The claims repeat this table too, in `costs.should_treat`, `published_rent` and `published_cap`.

## What's proved

These hold for every household and every set of answers, though they don't rule out a crash or a hang.

Here, "income" is just what the page asks about and counts. The proofs say nothing of the money that it misses (see [Limits](#limits)), so a program can be wrongly likely even when every answer is true.

**The brief's three rules**

- **Nobody's income is counted twice within one program,** so long as it's entered once and she names any listed payer of child support or other income. The program's list of incomes has no repeats, and its total is the sum of that list. It leaves out board, child support or other income if it counts the payer, or someone on whom the payer depends, directly or through others.
- **A program is undecided exactly while the possible income after costs lies on both sides of its limit.** Then some amounts that fit her answers would pass, and others would fail. Otherwise it's likely if they all pass, and unlikely if they all fail.
- **A question is skipped once every program that needs it is settled.** The interview asks only about incomes that an undecided program counts, and costs that it allows. It doesn't end while one that could change that program's income after costs is still to be asked.

**The programs**

- **All six are screened, once each,** on the same household and answers.
- **Each counts just the people that the table says,** however long a chain of support is. The reason that's chosen for a person being in or out is true of them.
- **Each counts just the incomes that the rules above say,** and has the right reason for each one that it leaves out.
- **Each allows just the costs that the rules above say,** and has the right reason for each one that it doesn't.
- **No cost comes off twice within a program, or for more than was paid or the program allows,** so long as it's entered once. Its list of costs has no repeats, and what comes off is just what the table says. Child care never takes off more than the pay, and the income after costs is between zero and the income before.
- **Child support with no payer named always counts** for Full Pantry, Steady Roof and Family Boost, if they count the adult who gets it, and never for the others.
- **Other income with no payer named always counts** for every program that counts the adult who gets it. If it's all None, the income after costs is what it would be without that kind.
- **Naming a payer never changes whom a program counts, or its limit,** or whether any income but that one counts.
- **A program that counts child support counts only people at home.** The adults among them are all family, her partner, or people who share her meals. So if any other adult pays child support, their own income isn't counted as well, whether or not she names them.
- **Each one's limit and worth are the table's, for as many people as its result lists.**

**The answers**

- **Every amount is inside one of the ready-made ranges,** and the weekly figures on each range lie inside it. Each answer stands for just the amounts that it could be true of, so "I don't know" stands for any.
- **A rough answer doesn't mislead.** Wherever the exact figures fall in her ranges, the income after costs is within a likely program's limit, and over an unlikely one's.
- **No pension or disability benefit is overlooked.** A program that counts those is never likely until she has given an amount, or None, for each of its people. The question about children under 14 lists every one whom an undecided program is waiting for.
- **No adult's other income is overlooked.** No program is likely until she has given an amount, or None, for each adult whom it counts, unless it leaves that out because of who pays it.
- **Skipping does no harm.** A settled verdict stays the same whatever the skipped incomes and costs are, and wherever the exact figures fall in their ranges. If naming who pays or gets a skipped amount would leave it out, that's the same as None. Nothing that an undecided program skips could change its income after costs.
- **An exact figure is asked for only to narrow a rough range,** once no rough question is left, and for a program whose limit is inside her ranges, after costs. If the interview ends with a program undecided, the exact figures that it didn't ask for couldn't have settled it without something that she couldn't say.
- **The rough questions take incomes first, and then rent, child care and medical bills.** A list of costs is about just one kind.
- **A question that has an answer isn't chosen again,** and an undecided program always has something to name as missing.
- **The choices of who pays child support or other income are just the other listed adults,** and recording an amount keeps the name unless it's None.
- **When a payer turns out to be under 18, just the incomes that they were named as paying are forgotten.** That the page checks for this after each correction and each Undo is only tested.
- **Recording an answer changes no other.** Forgetting someone forgets just their own answers, the costs that were paid to them, and the incomes that they were named as paying.
- **A weekly, two-weekly or yearly sum becomes a monthly one to the nearest cent.** How many of each make a year is only tested.

**The household**

- **The visitor is always listed, at home and an adult,** with one spouse or partner at most. A person depends only on someone else who's listed. A saved visit is checked for these as it's loaded, and isn't used if it fails.
- **A person is refused only for a blank or taken name, for being a second partner, or for being too young** to be the visitor, a partner or a parent, and is always refused for those. Which spellings make the same name is only tested.
- **A new person gets the first guesses, and a correction moves them along.** For meals and for support separately, an answer that equals the guess for the old details becomes the guess for the new ones, and any other stays. A new name or address changes neither.
- **Adding or changing one person leaves everyone else's details as they were.** When someone is removed, those who depended on them get the first guess about support, so none of her children under 18 is left with nobody, and nothing else about anyone changes. The notice is only tested.
- **People with different names are given different labels for the picture.** Which spellings look the same, and breaking a label into lines, are only tested.
- **Starting over, opening the example or removing someone needs a yes first,** except to leave an untouched example, to open the example over a blank visit, or to erase a copy of one that has been erased. Telling that a visit is untouched, blank or erased is only tested, and so is which question the yes was for. This proof relies on Stet's experimental model of a page.

The compiler also refuses any code that makes a request, loads an address or draws a link. It lets only visit.stet and copies.stet use the browser's storage, and only the functions that app.stet lists write to it.

## What's only tested

The proofs stop at the values that the rules give to the page.

- That the page passes the current household and answers to the rules, and that each control, such as **Not sure**, records what it says.
- Everything on the screen, including the words, the figures, the pictures, Undo, reloading and fitting a phone. site/src/visit.tests compares the screen with the rules, for every verdict of every program.
- That the picture's labels don't overlap. Each gets room by a generous estimate of its letters' widths, which a rare symbol or an unusual font could exceed.
- That an interview ends, and then has the verdicts that exact figures would give.
- That the exact figures that are asked for could settle a program.
- That each cost that's asked about could change what an undecided program takes off. site/src/rules/model.tests has a plain version of the sum to check that against.
- The amounts that **How we counted** gives for each cost, and when a result shows both incomes.
- The rest of the questions' order, and that each kind of cost has just one list.
- That a visit that was saved before there were costs, payers or other income still opens.
- That a typed amount is read correctly, and that an amount is shown correctly.
- That a visit stays in its own tab, and that starting over or removing someone leaves nothing of them in storage.
- That Back, Forward, Undo and notices bring up nothing of an erased visit. The scripts in test/ walk through a real Chromium's history.

The page can't tell if one person is entered under two names, or one income or cost under two people. Nor can it tell who pays child support or other income, or who is handed a share of rent, if she names nobody. Only its words guard against those. Only they keep rent or child care from someone listed out of pay and other income, and bring in board that's paid to her partner and rent that passes through either of them.

## The code

site/src/rules has the rules, with no vars or views. There, costs.stet says which costs a program allows, tally.stet takes them off, and guarantees.stet has proofs about what's left. site/src/visit.stet has the state, and site/src/views has the screens. frozen.stet and copies.stet deal with the pages and the storage that the browser keeps for Back.

It uses Stet's look, icons, avatars, tabs, dialogs, toasts, data table and undo. It leaves out these parts:

- The range slider, since a range may have no upper end, and a button is quicker for a guess.
- Menus and the combobox, since every list of choices is short.
- The data table for "Your answers", where each person has a different set of buttons, and there are no fixed columns.
