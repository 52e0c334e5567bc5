# Reviews

## 8 January 2027, at 72f6577
I found three bugs, all in entering figures, and none in the estimate, the plan or the list.

**What I tried,** by typing into the built program:
- 600 random stalls, with marks, limits, ties and typed quantities, against a model in exact fractions that searches every mix. Plan, the list and Prepared agreed each time. 60 sessions of 1,000 random keys and clicks gave no panic.
- Saving a list twice, after sales, after a new price and across a real midnight, undoing it, and with the list or the sheet unwritable.
- Two dozen keys, a click and the wheel inside a figure, and odd names and prices.
- A sheet that was cut short, doubled, foreign, linked or replaced, a stall inside another, a second copy, and a pipe.
- Ten years of twenty dishes. A key took under 0.1 s, or 0.2 s with limits and batches of one. With thousands sold a day in batches of one, a plan took 2 to 3 s here, where README.md says 1 to 2.

Unless given, the stall has Chicken rice and then Duck rice, each costing $2.00, selling for $5.00 and in batches of 10. "Saturday" is the day after saving a list of 60 and 70.

### Bugs
1. **README.md's keys for closing time leave out the last dish's sales.**
   - Input: on Saturday, "press → once, and ↓ after each dish's sales": →, 60, ↓, 52, ↓. Then close the terminal.
   - Right: Duck rice has 52 sold, and takings are $560.00. She did just what README.md says, and "every change is saved at once".
   - Seen: the last cell stays at `[52_]`, and takings are $300.00. After closing the terminal, Ctrl-C or SIGTERM, sheet.json has no sales for Duck rice, and nothing says so. Quitting by `q` keeps them.
2. **A click on the next cell runs two figures together.**
   - Input: on an empty day, type 60, click the same dish's Sold, and type 52, Enter.
   - Right: 60 prepared and 52 sold, or a refusal. A click on another dish does move the cursor, and the owner called it a fault when 60, Tab, 52 stored 6052.
   - Seen: 6052 prepared is saved, with no warning. Turning the wheel down on the last dish does the same, and so does the keypad's 5 with Num Lock off (`ESC [ E`).
3. **A stray ← in Prepared or → in Price turns a figure into another.**
   - Input: with 52 sold of 60, type `4.`, →, `50`, Enter in Price. Or on an empty day, type `12`, ←, `0`, Enter in Prepared.
   - Right: a refusal, as for ↑ or ↓ with nowhere to go, by rule 8 of NOTES.md.
   - Seen: the price is saved as $50.00, so takings are $2,600.00, and Prepared is saved as 0. There's no warning. `12`, Alt-x, `0`, Enter saves 0 too.

### For the owner to decide
I saw each of these. They follow the rules as written, or fall outside them, but could hurt.
- **Should Enter skip a Prepared that's filled in?** On Saturday, →, 60, Enter, 52, Enter replaces Duck rice's 70 prepared with 52, without a word. If she then enters 52 sold, it's a false sellout. Clicking Duck rice's Sold and typing 52 replaces the 70 too, since a click only picks the dish.
- **Should a new price reach a day that hasn't come?** Save Saturday's list, raise Chicken rice to $6.00, and save again. Plan forecasts at $6.00, but on Saturday 60 sold takes $300.00, and not $360.00. She can't see or correct that price until Saturday.
- **Should saving leave a dish with sales alone?** This is NOTES.md's second question. A corrected 60 sold of 80 became 60 of 60, and Menu counted a sellout. The message gives the 80, but not that the day is now a sellout, and the next key clears it.
- **Should one day be enough to meet a limit?** After 29 sellouts at 50 and one day that sold 50 of 60, Plan shows "0%" for 60, and says that it meets a limit of 5%.
- **Should `r`, `t` and `u` be stray inside a figure?** They lie just under the digits. `12t0`, Enter saves 0 prepared, and `12r0` also marks rain. A stray key before the first digit is ignored, so a cost of `,50` is $50.00.
- **Should it notice that its files were replaced?** A sheet.json that's put back while it runs is overwritten, as README.md warns. If the whole folder is replaced by a copy, a second window can open it too, and the first one's next save erased the second's figures.

## 8 January 2027, a second look, at e2d5d53
I found one more bug, in correcting an entry. The code hasn't changed, so the three above still stand.

**What I tried,** by typing into the built program, where the review above didn't look:
- Correcting and erasing earlier entries, typing on after a refusal, pastes, the keypad's Enter, and Ctrl-Z inside a figure.
- A first start, each of Menu's dialogs, and names that were Chinese, Tamil, pasted or 3,000 letters long.
- 40 random stalls against a model of Days' takings and profit, and of Menu's sellouts. Each then had 30 random changes, such as removing a dish or saving a list, and up to 20 undos. All agreed, though four needed a second, slower run: three where I captured no screen, and one undo that differed once and agreed in three repeats.
- A real midnight inside a dialog and a refused cell, nine time zone settings, small and resized terminals, and twenty dishes at 80 by 24.
- SIGTERM, a closed terminal and SIGKILL, each at ten moments around a save of ten years of twenty dishes. The sheet was always whole, and only SIGKILL lost the figure being saved. A full undo history took 200 MB.

The stall is the one above.

### Bug
1. **Correcting a day downwards runs Prepared and Sold together.**
   - Input: on a day with 52 sold of 60, go to Prepared and type the right figures as README.md says: 45, Enter, 40, Enter. Tab does the same.
   - Right: 40 sold of 45, or a refusal that leaves 52 of 60, which is what → in place of Enter gives. The owner called it a fault when 60, Tab, 52, Enter stored 6052.
   - Seen: the first Enter says "You can't sell more than you prepared". Then 4540 prepared is saved, with 52 sold, a profit of -$8,820.00 and no warning left on the screen. It's still there after a restart.
   - It reaches the plan too. A dish with five Saturdays sold out at 50 and a limit of 10% shows "all sold out" and "0-100%!". After correcting one of them by 40, Enter, 40, Enter, it shows "often sold out" and "0%", and the prep list loses its warning, though every day sold out.

### For the owner to decide
I saw each of these. They follow the rules as written, or fall outside them, but could hurt.
- **Should a tie leave a dish off the list?** Three dishes have the same cost and price, and each always sells 100 or more. With a capacity of 200, the list has 100, 100 and 0, though 70, 70 and 60 earns the same $600.
- **Should today's plan use today's own cost?** With TICKET.md's history and a cost of $4.80 typed on Days, that day's plan still suggests 60 Chicken rice, and forecasts at $2.00. At $4.80 those 60 are likely to lose $11. The same cost on Menu gives 40.
- **Should Del on Prepared say that it erased the sales, cost and price too?** It says nothing. Typing the day again takes today's price, so after a rise to $6.00, an old day's 42 sold took $252.00, and not $210.00.
- **Should a paste into a cell be taken, or refused aloud?** It's ignored. On Saturday, pasting 80 over a Prepared of 60, then Enter, 60, Enter, records a false sellout.
- **Should typing replace a figure in "Change the dish", as it does on Days?** Typing 12 at a batch of 10 saves a batch of 1012, and the dish is then suggested nothing.
- **Should she be able to stop selling a dish and keep its history?** Removing Duck rice took a past day's takings from $420.00 to $210.00. The dialog warns her, but once she quits there's no way back.
