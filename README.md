# Help My Household Could Get

A benefits screener in which each of six made-up programs counts the household differently.

Say who lives with you, who shares meals and who depends on whom, and then answer some questions about money with rough ranges. The page lists the likely, undecided and unlikely programs, and draws your home with the people that each one counted lit up. **How we counted** gives the reason for each person and each income, and any answer can be changed. **See an example** opens a finished interview.

There's no server. An advice center's computer is shared, so a visit is kept only in its own tab, and **Start over** erases it.

    stet run --watch    # serves it at http://127.0.0.1:8080, with Node 22.15 or later
    stet test           # runs the tests, some of which need Chromium
    stet prove          # proves the claims
    stet release        # writes the site to site/dist

It's written in Stet, whose pages are experimental. It has only been tried in Chromium.

## Where the brief was open

- **Income is the only test.** Any other condition could rule a program out while the income was still on both sides of its limit, which the brief forbids.
- **A limit "falls inside" a range** when it's inside the sum of the ranges that the program counts. An income that equals the limit is within it.
- **"I don't know" is never taken for zero.** That income could be anything, so the programs that count it can't be likely.
- **Board is the one payment between listed people that's asked about,** and only when it's paid to the visitor. A child under 14 has no income of their own.
- **The visitor is an adult,** with one spouse or partner at most. Each person depends on one other at most.

## The programs

| Program | Who it counts, besides you | Income that it leaves out | Monthly limit, and for each extra person |
|-|-|-|-|
| Full Pantry | Those at home who share meals, and a spouse or child under 18 at home | Pay earned under 18 | $1,680 + $590 |
| Warm Home | Everyone at home | Child support | $1,960 + $610 |
| Clinic Card | A spouse, and anyone linked to either of you by support, wherever they live | Child support | $1,790 + $640 |
| Steady Roof | A partner and relatives at home | Unemployment benefit, pay earned under 18 | $1,830 + $310 |
| Family Boost | A partner at home, and anyone under 18 there who is your child or depends on either of you | Pensions, pay earned under 18 | $1,120 + $410 |
| Fair Fare | A spouse at home | Child support, board | $2,540 + $880 |

## The rules that it keeps

These are proved, for every household and every set of answers, of calls that return.

- **Nobody's income is counted twice within one program.** Its list of incomes has no repeats, and its total is the sum of that list. Board from someone whom the program also counts is left out, since that's their own income changing hands.
- **A program is undecided exactly while the possible income lies on both sides of its limit.**
- **A rough answer doesn't mislead.** If each real income is inside the range that the page holds for it, the real total is within a likely program's limit, and over an unlikely one's.
- **A question is skipped once every program that needs it is settled.** The interview asks only about incomes that an undecided program counts, and doesn't end while one of those is still to be asked.
- **An exact figure is asked for only to narrow a rough range,** when a program that counts it has its limit inside the sum of the ranges given.

These are only tested.

- Whom each program counts, which kinds of income it counts, its limit and what it's worth.
- The range that each kind of answer stands for, and which answers go into "the sum of the ranges given".
- That an interview ends, never repeats a question, and reaches the verdicts that exact figures would.
- That a name can't be entered twice, and that a typed amount is read correctly.
- Everything on the screen, including the figures, the pictures, Undo, reloading and fitting a phone.

The page can't tell if one person is entered under two names, or one income under two people.

## The code

site/src/rules has the rules, with no vars or views. site/src/visit.stet has the state, and site/src/views has the screens.

It uses Stet's look, icons, avatars, tabs, dialogs, toasts, data table and undo. It leaves out these parts:

- The range slider, since a range may have no upper end, and a button is quicker for a guess.
- Menus and the combobox, since every list of choices is short.
- The data table for "Your answers", where each person has a different set of buttons, and there are no fixed columns.
