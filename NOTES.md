# Notes

## Rules that must always hold
1. A sold-out day means that demand was at least that high. It's never taken for the whole demand.
2. A closed day never counts as zero demand.
3. Whatever the dishes' limits, suggestions, with every trial, are whole batches that together fit the stall's capacity, and go at most one batch past the most that a similar day sold. A saved prep list is whole batches that fit, too.
4. When history is too thin or always sold out, the sheet says so.
5. No day sells more than was prepared.
6. A figure that she has entered is never lost without her being told.
7. After the date changes, nothing that she begins to type reaches any day until she has answered the question.
8. A stray key inside a figure never turns it into another figure. On Days and Plan, digits on either side of a stray key, a click or any refusal are never stored as one figure, unless she has corrected it with Backspace. That includes a refusal that comes after the figure was entered, such as that of a list that's over the capacity.
9. Every limit on a dish's chance of selling out is either met by the estimate, or flagged on both Plan and the prep list.
10. Saving a list changes no other day's figures, and no figure of a dish whose sales are entered for that day, so it never makes or erases a sellout.
11. One `u` takes back all that one save filled in.

## Other rules
These are the ones that neither SPEC.md nor README.md gives.

### The estimate and the plan
- A day counts for a dish only if some was prepared and the sales were entered. An open day that sold none of what was prepared is real zero demand.
- A statistics package reads "censored at 60" as "more than 60", so it gives the sheet's curve if a sellout at 60 is entered as 59.
- Leftovers are worth nothing, and a customer who's turned away costs only that sale.
- A trial past the best day's sellout competes for capacity as if those sellouts would have sold all of it, so it can displace sure sales.
- A quantity that's typed for a dish with enough history, even 0, doesn't move the other suggestions.
- A chance of "-" or "?" never meets a limit. So a dish with a limit and an estimate needs at least one batch, and its need is reserved even if it can't meet the limit.
- The forecast is for the whole batches that she'd prepare. Its total adds up the dishes' rounded figures, and leaves out those with no forecast.
- On Plan, `=` does what `+` does, and a step below 0 or past 9,999 is refused.

### Figures and dishes
- Portions go up to 9,999, and a cost or a price up to $999.99, with no exponent as in 4e1.
- Two dishes can't have the same name. A name is shortened to make room for the figures beside it.
- Figures can't be typed for a day that hasn't come, or on a closed day. Closing a day hides its figures, and opening it again brings them back.
- A date has one set of marks, so rain that was marked in its plan is still marked on its day until she corrects it.
- A day's entry takes the menu's cost and price when it's first made, and keeps them unless she types others. Erasing one of them puts the menu's back.

### Typing in a cell
- Only a digit begins a figure, or on Days a point, a comma or a minus sign. Inside a figure, `d` is a stray key on Days, and `p` on Plan. A cell shows just the end of a figure that's over nine characters.
- Moving on from a cell, pressing an arrow with nowhere to go, or pressing `q`, enters what was typed there. If that's refused, she stays in the cell. Ctrl-C and closing the terminal drop it.
- A key that can't be printed and does nothing, such as Shift-Tab or Alt-x, a paste, and any use of the mouse that leaves her in the cell don't enter the figure. Each shows as ? if she types on.
- Once a figure is entered and she's left in its cell, letters have their usual uses again, and Backspace doesn't edit it. Her next digit still comes after a ?, until she moves, makes a change, or presses Enter, Tab, Escape, Backspace or Del.
- Inside a figure, an Escape that the next key follows within a twentieth of a second, or while the sheet is still busy, is taken for Alt. Anywhere else they're two keys.

### A new date
- "Today" is by the computer's time zone. The question about a new date comes at the next key or within a minute, even if the clock was set back. Neither answer changes which screen is shown. An Escape that's pressed before the question is drawn only brings it up.
- If the date changes while she's in a cell, the key that leaves it enters the figure, and may move the cursor or save the list. It doesn't also toggle a mark or step by a batch.

### Saving
- Only one copy of the program can have a folder open. A sheet.json that can't be read is left alone, and the program doesn't start.
- If the sheet's save fails, the screen says NOT SAVED and the save is tried again every few seconds. If it still fails at the end, the sheet is printed.
- Saving a list again replaces that day's file. A later change or a failed save leaves the earlier one, and a list that's only in the folder fills in nothing.
- If a list's save fails, the screen says so. At the end, each day whose latest list wasn't saved is named.
- If anything is unsaved at the end, the exit code is 1, unless a signal stopped the program.
- A save's message names up to three dishes whose Prepared it replaced, with their old figures, and counts the rest.
- Undoing a save goes back to Plan, and leaves the quantities that she typed.
