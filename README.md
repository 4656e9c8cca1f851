# Help My Household Could Get

This web page tells a visitor to an advice center which of six assistance programs she's likely to get. The programs are made up, and each one counts a different set of people as her household.

She says who lives with her, who shares meals and who depends on whom, and then gives rough ranges for their incomes and costs. The page asks for an exact figure only in a close call. It lists the likely, undecided and unlikely programs, and shows whom each one counted. There's no server, so her answers never leave the browser.

## Run it

The page is written in Stet, whose pages are experimental, and it has only been tried in Chromium. With Node 22.15 or later, run this and open http://127.0.0.1:8080.

    stet run --watch

Then screen a mother who earns $1,800 a month:

1. Choose **Describe my home**, and then **Add someone**. Type Mia, choose **Child or stepchild** and **Under 14**, and choose **Save**.
2. Choose **Income**. Tick **Pay from work**, choose **Continue**, and pick **$1,500–$2,000**.
3. Choose **None of these** twice, to say that Mia has no benefit and no paid child care.
4. Family Boost's limit of $1,530 is inside that range, so the page asks for the exact pay. Type 1,800, choose **Continue**, and then choose **See my results**.

The page says "You could get about $923 a month in help." Family Boost is unlikely, and the other five programs are likely.

On each result, **How we counted** gives the reason for each person, income and cost. Any answer can be changed under **Your answers**. For a larger family, choose **See an example** on the first screen.

## What's proved

These hold for every household and every set of answers, though they don't rule out a crash or a hang. Here, "income" is just what the page asks about and counts. The proofs say nothing of the money that it [misses](#limits), so a program can be wrongly likely even when every answer is true.

**The three rules of the brief, SPEC.md**

- **Nobody's income is counted twice within one program,** so long as it's entered once and she names any listed payer. A program adds each income once, and leaves out money that comes from its own people.
- **A program is undecided exactly while the possible income after costs lies on both sides of its limit.** Some amounts that fit her answers would then pass, and others would fail. Wherever the exact figures fall in her ranges, she passes a likely program's test and fails an unlikely one's.
- **A question is skipped once every program that needs it is settled.** The interview asks only about incomes that an undecided program counts, and costs that it allows. It doesn't end while one that could change that program's income after costs is still to be asked.

**The programs**

- **Each of the six is screened once, and follows [the rules](#the-rules).** It counts just the people, incomes and costs that they say, however long a chain of support is, and has the right reason for each one that's in or out. Its limit and its worth are those for as many people as it lists.
- **No cost comes off twice, or for more than was paid or the program allows,** so long as it's entered once. Costs never add to the income.
- **Child support or other income with no payer named counts** wherever the rules count that kind and that person. Naming a payer never changes whom a program counts, its limit, or whether any other income counts. Other income that's all None changes no sum.
- **A program that counts child support counts only people at home,** and no adult but her family, her partner and those who share her meals. So if any other adult pays it, their own income isn't counted as well, even if she doesn't name them.
- **No pension, disability benefit or adult's other income is overlooked.** A program is never likely until she has given an amount, or None, for each of those that it counts.

**The questions**

- **Skipping does no harm.** A settled verdict stays the same whatever the skipped amounts are, and naming someone so that one is left out is the same as None. Nothing that an undecided program skips could change its income after costs.
- **An exact figure is asked for only to narrow a rough range,** once no rough question is left, and for a program whose limit is inside her ranges. If a program ends undecided, the figures that weren't asked for couldn't have settled it without something that she couldn't say.
- **The rough questions take incomes first, and then each kind of cost in its turn.** A list of costs is about just one kind, and the list of children under 14 has every one whom an undecided program is waiting for.
- **An answered question isn't chosen again,** and an undecided program always has something to name as missing.
- **Each answer stands for just the amounts that it could be true of.** Every amount is inside one of the ready-made ranges, and the weekly figures on each range lie inside it. A weekly, two-weekly or yearly sum becomes a monthly one to the nearest cent.
- **Recording an answer changes no other.** The choices of whom to name as paying or getting money are just those in the rules. A name or an amount is forgotten just when the rules say, once the amount is None, someone is removed or a payer is under 18.

**The household**

- **Every household keeps the rules about the visitor, her partner and who can be depended on.** A saved one is checked for them as it's loaded, and isn't used if it fails.
- **Adding, correcting and removing people follow the rules** on who is refused and on the first guesses, and change nothing else about anyone. A removal never leaves a child of hers under 18 with nobody to depend on.
- **People with different names get different labels** in the picture.
- **No visit is erased or replaced, and nobody is removed, without a yes,** wherever the rules ask for one. This proof relies on Stet's experimental model of a page.

The compiler also refuses any code that makes a request, loads an address or draws a link. It lets only visit.stet and copies.stet use the browser's storage, and only the functions that app.stet lists write to it.

## What's only tested

The proofs stop at the values that the rules give to the page, so these are only tested:

- The page passes the current household and answers to the rules, and each control records what it says. It checks for payers under 18 after each correction and each Undo.
- The screen is right, including its words, figures, pictures and notices, the amounts in **How we counted**, Undo, reloading and fitting a phone. One test compares it with the rules for every verdict of every program.
- An interview ends, and then has the verdicts that exact figures would give. Each exact figure that it asks for could settle a program, and each cost could change what an undecided program takes off.
- The rest of the questions' order holds, and each kind of cost has just one list.
- Amounts are read and shown correctly, and a year has the right number of each period.
- Spellings that look the same count as one name. The picture's labels break into lines and don't overlap, though a rare symbol or an unusual font could exceed the room that each is given.
- A visit is saved and read back unchanged, including one from an earlier version, and it stays in its own tab.
- The page can tell that a visit is untouched, blank or erased, and each yes is for the right question.
- Nothing that's erased is left in storage, or comes back by Back, Forward, Undo or a notice.

## The rules

The brief left much of this open. All amounts are monthly.

### The household

- **The visitor is an adult who lives at home,** with one spouse or partner at most. She's always listed, and each person depends on one other listed person at most.
- **A person is refused** just for a blank or taken name, for being a second partner, or for being too young to be the visitor, a partner or a parent.
- **The first guesses** are that all but a housemate or friend share her meals, and that just her children under 18 depend on her. She needn't confirm them.
- **A correction moves the guesses along.** For meals and for support separately, an answer that equals the guess for the old details becomes the guess for the new ones, and any other stays. A new name or address changes neither. She's told of any change.
- **Removing someone forgets their incomes and costs.** Whoever depended on them gets the first guess about support again, and a notice says on whom each now depends.

### The programs

| Program | Who it counts, besides you | Income that it leaves out | Monthly limit, and for each extra person | Worth, and for each extra person |
|-|-|-|-|-|
| Full Pantry | Those at home who share meals, and a spouse or child under 18 at home | Pay earned under 18 | $1,680 + $590 | $180 + $95 |
| Warm Home | Everyone at home | Child support | $1,960 + $610 | $55 + $10 |
| Clinic Card | A spouse, and anyone linked to either of you by support, wherever they live | Child support | $1,790 + $640 | $120 + $60 |
| Steady Roof | A partner and relatives at home | Unemployment benefit, pay earned under 18 | $1,830 + $310 | $310 + $45 |
| Family Boost | A partner at home, and anyone under 18 there who is your child or depends on either of you | Pensions, pay earned under 18 | $1,120 + $410 | $150 + $85 |
| Fair Fare | A spouse at home | Child support, board | $2,540 + $880 | $48 + $48 |

A program's only test is whether the income after costs is within its limit, and an income that equals the limit is within it. Any other condition could rule a program out while the income was still on both sides of its limit, which the brief forbids.

### Incomes

- **An adult can have pay, a pension or disability benefit, unemployment benefit, child support and other income.** Someone aged 14 to 17 can have just the first two, and a child under 14 just the second. A benefit in a child's name goes under that child alone, and counts as any other pension does.
- **Child support goes under the adult who gets it,** wherever its payer lives.
- **Other income is regular money such as alimony, interest or rent from property elsewhere.** It ends each adult's list, and it isn't pay. She's told that rent, board or child care from someone listed doesn't go there.
- **Board is income when it's paid to her, or to her spouse or partner at home.** Any other adult at home can pay it. It's all treated as paid to her, with one amount for each payer, even by a program that doesn't count the partner. If her partner at home changes, her answers about board stay, and she's told to check them.

### Costs

The three costs are what each adult at home pays of the rent or mortgage, child care for each child under 14, and each person's medical bills that insurance doesn't cover. A program takes off only the costs of people whom it counts.

| Program | Rent, all shares together | Child care, each child | Medical bills, each person |
|-|-|-|-|
| Full Pantry | The part over $600, but $400 at most | Up to $300 | Up to $200, if 65 or older |
| Warm Home | No | No | Up to $200, if 65 or older |
| Clinic Card | No | No | Up to $250 |
| Steady Roof | The part over $500, but $700 at most | Up to $300 | No |
| Family Boost | No | Up to $400 | No |
| Fair Fare | No | No | No |

- **For her and her spouse or partner at home, rent is all that they pay,** including what others at home hand them toward it. For anyone else it's their own share. An amount that she has given stays if her partner changes.
- **Child care, all together, never takes off more than the pay** that the program counts, and the income after costs is never below zero.

### Money between people on her list

- **She may name who is at the other end of a payment,** wherever she gives or changes its amount. Any other listed adult can pay child support or other income, and anyone else listed can get a share of rent or a child's care. She can name herself, and it starts as nobody on her list.
- **A program leaves out board, child support or other income if it counts the payer,** or someone on whom the payer depends, directly or through others. It's that household's own money changing hands. With any other payer, or none named, it counts in full.
- **A program takes off none of a cost that's paid to someone whom it counts.** She's told to name whoever a share of rent is handed to, so that it doesn't come off twice.
- **She's told to leave rent or child care from her list out of anyone's pay.** If anyone else is listed, that's said wherever pay is ticked, given or changed, and wherever she can name who gets a cost.
- **A name stays if she doesn't know the amount,** and goes if the amount becomes None.
- **Removing the named person makes the amount unasked again.** So does correcting a payer to under 18, and Undo doesn't bring that payer back.

### The questions

- **Incomes come first, then rent, child care and medical bills, and then any exact figures.** One question, after the one about board, covers the children under 14. Each kind of cost has one list of people, and then their amounts.
- **An amount that's unasked or not known could be anything,** and is never taken for zero. So a program that counts an unknown income can't be likely. **Not sure** says "I don't know" of one line in a list, in place of a tick, and no amount is asked. A line with neither mark is None.
- **A cost is asked about just while the answer could change what an undecided program takes off,** even if an unknown income keeps that program undecided whatever she says.
- **A limit falls inside her ranges when exact figures for them could settle the program,** while whatever she couldn't say stays unknown. So once she doesn't have one exact figure, she's asked for others only if they could settle a program without it.
- **The widest range is made exact first,** and an income goes before a cost that's as wide. A figure that couldn't move the income after costs, such as pay that child care wholly cancels, is neither asked for nor named as missing.

### Keeping and erasing a visit

- **A visit is kept only in its own tab,** since an advice center's computer is shared. No copy of her answers is kept outside the tab, even an encrypted one. Back and Forward show the visit as it was last left, but for one path under [Limits](#limits).
- **Start over erases the visit and any notices,** and erases it from a duplicate of its tab too. To recognize such copies, the device keeps a random id for each of its last 100 visits, with how often it was changed or that it was erased.
- **Starting over, opening the example or removing someone needs a yes first.** None is needed to leave an untouched example, to open the example over a blank visit, or to erase a copy of a visit that has been erased.
- **Undo never brings back anything erased.** It lasts until the page is reloaded, or until she leaves the page and it's opened again in any tab.
- **A visit that an earlier version saved still opens.** Any costs or other income that it lacks are unasked, and any payer is nobody on her list.

## Limits

**These can make a program likely when it shouldn't be:**

- **Money from a payer is left out whichever money pays it.** The page can't tell which does, and the brief forbids counting any twice. So it's left out even if a dependent pays it from their own earnings, or if it comes from an income that the program doesn't count, as Family Boost doesn't count a pension.
- **Three incomes aren't asked about,** and the results say so. They are board paid to anyone but her or her spouse or partner at home, child support paid to a parent under 18, and the other income of anyone under 18.
- **Each adult has one amount of child support and one of other income, each with one payer at most.** If several people pay, she's told to give the total and name nobody. So that nothing is counted twice, she leaves out child support from family at home, anyone who shares her meals and their dependents, and other income from anyone on her list. A program that doesn't count such a payer misses their part.
- **Rent or child care that's paid to someone listed isn't added to their income,** and the results say so. A program that counts them, but not the payer, misses it, unless it's board to her or her partner.

**These can make a result wrong in other ways:**

- **Rent that passes through anyone but her or her partner at home can be missed.** That person gives just their own share, and a share that's handed to them doesn't come off for a program that counts them. That can make the program unlikely when it shouldn't be.
- **She needn't name anyone.** If she doesn't, a program can count a listed payer's money twice, and a share of rent that's handed to her or her partner comes off twice.
- **The page can't tell if money is entered twice or in the wrong place,** or if one person is entered under two names. Only its words guard against that, and only they bring in board that's paid to her partner and rent that passes through either of them.

**These are about the browser:**

- **A visit doesn't expire.** It stays in an open tab until someone starts over, and it comes back if the browser is closed and then restores its tabs.
- **Back can reach an old copy of a visit,** if she has been to another page of this site as well as another site, and opened the page again since. Chromium then gives the page an old copy of the tab's storage. A copy from before **Start over** is erased unseen, along with any visit that was begun since. Any other that has answers in it is shown under a warning that tells her to go forward again.
- **A name of 24 very wide letters,** such as W, makes the results scroll sideways on a narrow phone.

## The code

    stet test --scripts   # runs the tests and the scripts in test/, some of which need Chromium
    stet prove            # proves the claims
    stet release          # writes the site to site/dist

The program is in site/src.

| Where | What's there |
|-|-|
| app.stet | The page's frame, and the claims about who may erase or save a visit |
| visit.stet | The state of a visit, and the changes that she can make to it |
| keeping/ | Erasing a visit and its copies. Start with erasing.stet, which tells how the parts work together |
| rules/ | The rules, with no vars or views. sources.stet lists the incomes and costs, and membership.stet, income.stet and costs.stet say what each program counts. tally.stet does the sum, screening.stet gives the verdict, and interview.stet chooses the next question |
| rules/promises/ | The proofs about the rules that aren't a claim on one function. Each `pub` one is a promise to users, and steps.stet has the steps toward them |
| views/ | The screens. advice.stet has the words that keep money from being entered twice, and notices.stet has every notice |

The claims repeat the two tables above on purpose, in `belongs`, the two `should_treat` functions and those whose names start with `published_`. rules/model.tests has a plain version of the sum too. To change a program, change the table, the code and those, and never merge them.

Tests are beside what they test. In views/, incomes.tests, costs.tests and parties.tests go through whole interviews, and against_rules.tests compares the screen with the rules. Before you add a file of page tests, read the top of views/helpers.tests, since one that lacks its fake moves to Chromium. The Node scripts in test/ walk through a real Chromium's history.

The page uses Stet's look, icons, avatars, tabs, dialogs, toasts, data table and undo. It leaves out these parts:

- It has no range slider, since a range may have no upper end, and a button is quicker for a guess.
- It has no menus or combobox, since every list of choices is short.
- **Your answers** isn't a data table, since each person has a different set of buttons, and there are no fixed columns.
