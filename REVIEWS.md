# Reviews

## 2027-01-08, at b85ea14

**No bug was found.**

### What was tried

Nearly all of this was on the page itself, in Chromium.

- 120 random households of 2 to 9 people, each taken through the whole interview with true answers, named payers and payees, and 201 exact figures in all. Every verdict, limit and range agreed with a separate model of README.md's rules.
- Double clicks, changing an earlier answer, Undo and reloading. Removing a payer, correcting one to under 18, and making one a dependent.
- Full storage, which warns her. A saved visit that's cut short or breaks a household's rules, which isn't used.
- 21 odd amounts, given to the function that reads them. 13 odd names, such as emoji, Arabic, markup and invisible characters.
- Phones 340 to 390 pixels wide, and the print layout. A name of 24 W's makes the results scroll sideways, but a real name of 24 letters doesn't.
- 60 people in one ring of support. The sums were right, and **How we counted** drew all 240 incomes as it was scrolled.

### For the owner to decide

Each of these follows README.md, and could still hurt a visitor. Amounts are monthly, and anything that isn't mentioned is None. Mia is your child under 14.

**Nothing under the results warns of these:**

1. **Several people pay child support.** You earn $1,300. Tom, a housemate who shares your meals, pays $400, and someone unlisted pays $100. You're told to leave out Tom's, so Family Boost (limit $1,530) is Likely on $1,400. It doesn't count Tom, and with all $500 it's Unlikely on $1,800. This is the harm that the last ticket set out to end. Should each payer have an amount?
2. **Whoever pays child support or board depends on a counted person, but has earnings.** You earn $1,300 and get $400 for Mia from Tom, a housemate who earns $1,500 and depends on you. Name him, and Family Boost is Likely on $1,300. Name nobody, and it's Unlikely on $1,700. Only **How we counted** says why. You've already accepted this for board. Should it go for child support too?
3. **The payer is counted, but their income isn't.** You earn $1,700 and get $400 for Mia from Dan, your partner, whose only income is a $900 pension. Family Boost (limit $1,940) leaves out both, and is Likely on $1,700. It says that the $400 "isn't added again", though it was never added. Should it count, which would make $2,100?
4. **A listed payer isn't named.** You earn $1,000 and get $400 for Mia from Dan, your partner, who earns $900. Leave the payer as it starts, at "Nobody on my list", and Family Boost (limit $1,940) counts his $400 twice and is Unlikely on $2,300, not $1,900. A hint asks her to name him. Should she have to choose?
5. **A child's supporter is removed.** You earn $2,200, and Mia depends on Dan, your spouse. Remove Dan, and she depends on nobody, without a word. Clinic Card counts you alone and is Unlikely, though $2,200 is within its $2,430 for two. Should the page say so, or guess again?
6. **A visit doesn't expire.** After three days, an open tab still showed the names and the amounts. You've already accepted this.

**The note under the results warns of these, and you've already accepted them:**

7. **Child care that's paid to someone listed.** You earn $1,000, and $300 more for minding a housemate's child who shares your meals. You're told to leave the $300 out of your pay, so Family Boost (limit $1,120) is Likely on $1,000.
8. **Board that's paid to someone else.** You earn $1,500, and your mother has a $500 pension. A lodger's $600 to her is never asked about, so Steady Roof (limit $2,140) is Likely with $2,000 before costs.
9. **Child support that's paid to a parent under 18.** You earn $1,800, and your teenager's baby depends on you. Her $300 is never asked about, so Family Boost (limit $1,940) is Likely with $1,800 before costs.
