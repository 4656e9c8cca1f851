# Reviews

## 2027-01-08, at b85ea14

**No bug was found.**

### What was tried

Nearly all of this was on the page itself, in Chromium.

- 120 random households of 2 to 9 people, each taken through the whole interview with true answers, named payers and payees, and 201 exact figures in all. Every verdict, limit and range agreed with a separate model of README.md's rules.
- Double clicks, changing an earlier answer, Undo and reloading. Removing a payer, correcting one to under 18, and making one a dependent.
- Full storage, which warns her. A saved visit that's cut short or breaks a household's rules, which isn't used.
- 21 odd amounts, given to the function that reads them. 13 odd names, such as emoji, Arabic, markup and invisible characters.
- Phones 340 to 390 pixels wide, and the print layout. A name of 24 W's makes the results scroll sideways, but a real name of 24 letters doesn't.
- 60 people in one ring of support. The sums were right, and **How we counted** drew all 240 incomes as it was scrolled.

### For the owner to decide

Each of these follows README.md, and could still hurt a visitor. Amounts are monthly, and anything that isn't mentioned is None. Mia is your child under 14.

**Nothing under the results warns of these:**

1. **Several people pay child support.** You earn $1,300. Tom, a housemate who shares your meals, pays $400, and someone unlisted pays $100. You're told to leave out Tom's, so Family Boost (limit $1,530) is Likely on $1,400. It doesn't count Tom, and with all $500 it's Unlikely on $1,800. This is the harm that the last ticket set out to end. Should each payer have an amount?
2. **Whoever pays child support or board depends on a counted person, but has earnings.** You earn $1,300 and get $400 for Mia from Tom, a housemate who earns $1,500 and depends on you. Name him, and Family Boost is Likely on $1,300. Name nobody, and it's Unlikely on $1,700. Only **How we counted** says why. You've already accepted this for board. Should it go for child support too?
3. **The payer is counted, but their income isn't.** You earn $1,700 and get $400 for Mia from Dan, your partner, whose only income is a $900 pension. Family Boost (limit $1,940) leaves out both, and is Likely on $1,700. It says that the $400 "isn't added again", though it was never added. Should it count, which would make $2,100?
4. **A listed payer isn't named.** You earn $1,000 and get $400 for Mia from Dan, your partner, who earns $900. Leave the payer as it starts, at "Nobody on my list", and Family Boost (limit $1,940) counts his $400 twice and is Unlikely on $2,300, not $1,900. A hint asks her to name him. Should she have to choose?
5. **A child's supporter is removed.** You earn $2,200, and Mia depends on Dan, your spouse. Remove Dan, and she depends on nobody, without a word. Clinic Card counts you alone and is Unlikely, though $2,200 is within its $2,430 for two. Should the page say so, or guess again?
6. **A visit doesn't expire.** After three days, an open tab still showed the names and the amounts. You've already accepted this.

**The note under the results warns of these, and you've already accepted them:**

7. **Child care that's paid to someone listed.** You earn $1,000, and $300 more for minding a housemate's child who shares your meals. You're told to leave the $300 out of your pay, so Family Boost (limit $1,120) is Likely on $1,000.
8. **Board that's paid to someone else.** You earn $1,500, and your mother has a $500 pension. A lodger's $600 to her is never asked about, so Steady Roof (limit $2,140) is Likely with $2,000 before costs.
9. **Child support that's paid to a parent under 18.** You earn $1,800, and your teenager's baby depends on you. Her $300 is never asked about, so Family Boost (limit $1,940) is Likely with $1,800 before costs.

## 2027-01-08, at a142651

**Two bugs were found. In both, the next visitor can see what Start over erased.**

### Bugs

Both were seen on the built site in headless Chromium 156, in one tab. Both begin the same way:

1. Choose **Describe my home**, and add Mia, your child under 14.
2. Under **Income**, tick **Pay from work** and continue. Choose $1,000–$1,500, and then **None of these**.
3. Go to another address in the same tab. Then open the page again by its address or by a link, and not by Back. Your visit is still there.
4. Choose **Start over**, and then **Erase**. The first screen shows.
5. As the next visitor, press the browser's Back button twice.

**Bug 1. Back brings up the whole erased visit.** In step 3, go to a different site, or to the browser's new-tab page. On one machine, `localhost` will do if the page is on `127.0.0.1`.

- **The right answer** is the first screen, with nothing of her visit. README.md says that the computer is shared, and that **Start over** erases a visit. The dialog says "This erases everyone that you’ve listed, and all of your answers."
- **The page** showed her finished interview, with Mia's name, every answer and the results. They were in the tab's storage again, and outlasted a reload.
- **Other changes are undone too.** If step 4 removes Mia, Back brings her back. If it adds a spouse who earns $3,500–$5,000, so that nothing is likely, Back drops him without a word, and the results promise $1,158 a month. Going forward again finds him.
- **It still happened five minutes after the erasing,** but not eleven minutes after. It didn't happen with Chromium's back/forward cache turned off, or when she returned by Back in step 3.

**Bug 2. Undo gives the next visitor the erased answers.** In step 3, go to another page of the same site, such as the center's home page. Step 5 then rightly shows the first screen. Choose **Describe my home**, and then **Income**.

- **The right answer** is a first question with **Back** under it, since the new visitor has nothing to undo.
- **The page** offered **Undo**. Pressing it put the last visitor's $1,000–$1,500 of pay under **Your answers** as the new visitor's own, and the results promised $713 a month on it.

### What else was tried

All of this was on the built site in Chromium, and none of it showed a bug.

- 101 random visits of 40 steps each, which mixed answers with adding, correcting and removing people, changing meals, support and earlier answers, Undo and **Answer now**. After each step, all six verdicts, limits and ranges agreed with a separate model of README.md's rules, and the incomes and the sum in one program's **How we counted** added up.
- The example as four earlier builds saved it (5bffb24, d0ce3c9, 19c6198 and 9eceeba), opened in this one.
- The keyboard alone, with Enter held down. Double taps on a touch screen, and double clicks on an answer that opens a dialog.
- A browser that blocks storage, which warns her. A window of 320 by 256 pixels, high contrast, and printing to PDF in dark mode.

### For the owner to decide

The nine cases above stand. These could hurt a visitor too, and the page warns of none of them. Amounts are monthly, and anything that isn't mentioned is None.

10. **Other kinds of income are never asked about.** Someone who lives alone on $3,000 of alimony, or of rent from a property elsewhere, truthfully answers **None of these**. All six programs are Likely on $0, though $3,000 is over every limit. README.md and the note under the results name only two incomes that aren't asked about. Should there be a line for other income, or a warning?
11. **Rent that passes through her doesn't come off.** You earn $1,500, and Tom, a housemate who shares your meals, earns $1,000. The landlord gets $1,100: your own share of $700, and $400 that Tom hands you. Name yourself as who gets his share, and Full Pantry (limit $2,270) is Unlikely on $2,400. If he paid the landlord himself, it would be Likely on $2,100. Should she be told to give all that she pays the landlord?
12. **Closing the browser doesn't end a visit.** When Chromium was closed, and started again with its last session restored, the tab had the names and the amounts. "Your answers stay in this tab" may lead her to think that closing it is enough. Should the page tell her to start over before she leaves?
13. **A notice outlasts Start over.** Correct Mia's age to 18 to 64, and start over at once. The notice that names her stays on the first screen for the rest of its ten seconds. Should it go with the visit?
