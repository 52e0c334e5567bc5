# Notes

## Open questions about the spec
- **Does "any refusal" include one that comes after the figure was entered?** It's taken to. On Plan, 130 and `s` enters the 130, and the list may then be refused for being over the capacity. Typing 85 straight on shows 130?85, so she has to press Escape first. The same goes for `]` on today's Days.

## Rules that must always hold
1. A sold-out day means that demand was at least that high. It's never taken for the whole demand.
2. A closed day never counts as zero demand.
3. Whatever the dishes' limits, suggestions, with every trial, are whole batches that together fit the stall's capacity, and go at most one batch past the most that a similar day sold. A saved prep list is whole batches that fit, too.
4. When history is too thin or always sold out, the sheet says so.
5. No day sells more than was prepared.
6. A figure that I've entered is never lost without my being told.
7. After the date changes, nothing that I begin to type reaches any day until I've answered the question.
8. A stray key inside a figure never turns it into another figure. On Days and Plan, digits on either side of a stray key, a click or a refusal are never stored as one figure, unless she has corrected it with Backspace.
9. Every limit on a dish's chance of selling out is either met by the estimate, or flagged on both Plan and the prep list.
10. Saving a list changes no other day's figures, and no figure of a dish whose sales are entered for that day, so it never makes or erases a sellout.
11. One `u` takes back all that one save filled in.

## Other rules
- The capacity is one number: the most portions that the stall can prepare in a day, over all of its dishes.
- A sellout at 60 means at least 60, and says nothing about a 61st customer. A statistics package, which reads "censored at 60" as "more than 60", gives the same curve if it's entered as 59.
- Similar days can be of any age, and five are the least that will do.
- A trial past the best day's sellout competes for capacity as if those sellouts would have sold all of it, so it can displace sure sales.
- A quantity that's typed for a dish with too little history is set aside before the capacity is shared. One for any other dish, even 0, doesn't move the other suggestions.
- A dish's chance of selling out is the estimate's chance that the last portion of its whole batches sells, rounded up to a whole percent. Past the most that a similar day sold, it's a range from 0 to the last known chance, or 0% if the curve has ended. It's "-" if nothing is to be prepared, and otherwise "?" if history is too thin.
- A dish's limit is a whole percent from 1 to 99, or none. It's met only if the chance, or the top of its range, is within it, so "-" and "?" never meet one. A limit never blocks saving a list.
- A dish with a limit and an estimate needs the fewest batches, at least one, that meet it, but no more than the first that passes the most that a similar day sold. In menu order, each need is reserved if all of it fits what's left of the room to share, even one that can't meet its limit. Otherwise the dish competes as if it had no limit. The best mix gives each dish at least its reserved batches, which needn't pay.
- What limits cost is how much more the best mix without them would earn in the same room, to the nearest dollar. Extra batches and typed quantities earn nothing in it, and both mixes share the room that's left after what's typed for dishes with thin history.
- Menu counts a dish's sellouts over its latest 30 days of any kind, up to and including today, on which the stall was open, some was prepared and the sales were entered.
- A dish often sold out if it has five or more similar days, and more than half but not all of them sold out. Once the best mix is chosen, each such dish, in menu order, gets one batch more if that fits the room that's left to share, even if it isn't expected to pay. It gets none if its suggestion is nothing, or is already more than the most that it sold on a similar day.
- Portions go up to 9,999, and a cost or a price up to $999.99. Two dishes can't have the same name.
- A figure of more than six characters is refused, and a cell shows just the end of one that's over nine. Only a digit begins a figure, or on Days a point, or a comma or a minus sign, which has it refused. Inside a figure, `r`, `h`, `c`, `t` and `u` are stray keys, and so are `d` on Days and `p` on Plan. A dish's name is shortened to make room for the figures beside it.
- A key that can't be printed and does nothing, such as Shift-Tab or Alt-x, shows as ? if she types on after it, so that figure is refused too. So do a paste, and any use of the mouse that leaves her in the cell. None of them enters the figure.
- Once an arrow has entered a figure and left her in its cell, letters have their usual uses again, and Backspace doesn't edit it. Her next digit still comes after a ?, until she moves, makes a change, or presses Enter, Tab, Escape, Backspace or Del.
- Inside a figure, an Escape that the next key follows within a twentieth of a second, or while the sheet is still busy, is taken for Alt. Anywhere else they're two keys.
- A cost or a price can't have an exponent, as in 4e1.
- Only one copy of the program can have a folder open. A sheet.json that can't be read is left alone, and the program doesn't start. It's only read at the start, so the next save replaces any change made to it from outside.
- If the sheet's save fails, the screen says NOT SAVED and the save is tried again every few seconds. If it still fails at the end, the sheet is printed.
- If a prep list's save fails, the screen says so, and any earlier list for that day stays until she saves again. At the end, each day whose latest list wasn't saved is named.
- If anything is unsaved at the end, the exit code is 1, unless a signal stopped the program.
- "Today" is by the computer's time zone. Figures can't be typed for a day that hasn't come, or on a closed day. Closing a day hides its figures, and opening it again brings them back.
- The question about a new date comes at the next key or within a minute, even if the clock was set back. Neither answer changes the screen. On any screen, `t` selects the first dish, and puts Days' cursor on Prepared. An Escape that's pressed before the question is drawn only brings it up.
- If the date changes while she's in a cell, the key that leaves it enters the figure, and may move the cursor, or save the list and fill in Prepared. It doesn't also toggle a mark or step by a batch.
- A day's entry takes the menu's cost and price when it's first made, by typing or by saving a list, and keeps them unless she types others. Erasing a cost or a price puts the menu's back, and erasing the portions prepared erases the entry.
- Moving on from a cell, pressing ↑ or ↓ with no dish to go to, or pressing q, enters what was typed there. If that's refused, she stays in the cell. Escape, Ctrl-C and closing the terminal drop it.
- Only days before the one being planned count. A day counts for a dish only if some was prepared and the sales were entered. An open day that sold none of what was prepared is real zero demand.
- Leftovers are worth nothing, and a customer who's turned away costs only that sale. A batch that would just break even isn't in the best mix, unless it's reserved.
- A date has one set of marks, so rain that was marked in its plan is still marked on its day until she corrects it.
- The forecast is for the whole batches that she'd prepare, and is rounded to whole portions and dollars. The total adds up the rounded figures, and leaves out the dishes with no forecast. If those are all that's to be prepared, its waste, takings and profit are "?".
- A prep list is refused if it's over the capacity, if its day is closed or past, or if a dish with too little history has no typed quantity. Saving again replaces that day's list, and later changes don't touch it until then.
- Saving a list puts each dish's portions, in whole batches or 0, into its Prepared for the list's day, even if the list's file can't be written. A list that's refused fills in nothing, and nor does one that's only in the folder.
- That replaces any Prepared that was there, whether she typed it or an earlier list did. The message names up to three such dishes with their old figures, and counts the rest.
- A dish whose sales are entered, even as 0, isn't filled in. The message names every such dish whose Prepared differs from the list.
- Undoing a save goes back to Plan, and leaves the list's file and the quantities that she typed. A save that changes no figure adds nothing to undo.
