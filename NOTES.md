# Notes

## Open questions about the spec
- **Should `t`, as the answer about a new day, also put the cursor back on the first dish's Prepared?** It moves just the two dates, as `t` does on each screen. So if she left the cursor on Sold, the morning's first figure is refused until she moves it.
- **Is a screen's own key stray inside a figure?** It's taken to have a use, so it enters the figure first. On Days, 6, `d`, 0, Enter stores 6, and then replaces it with 0.

## Rules that must always hold
1. A sold-out day means that demand was at least that high. It's never taken for the whole demand.
2. A closed day never counts as zero demand.
3. Suggestions, with every trial, are whole batches that together fit the stall's capacity, and go at most one batch past the most that a similar day sold. A saved prep list is whole batches that fit, too.
4. When history is too thin or always sold out, the sheet says so.
5. No day sells more than was prepared.
6. A figure that I've entered is never lost without my being told.
7. After the date changes, nothing that I begin to type reaches any day until I've answered the question.
8. A stray key inside a figure never turns it into another figure.

## Other rules
- The capacity is one number: the most portions that the stall can prepare in a day, over all of its dishes.
- A sellout at 60 means at least 60, and says nothing about a 61st customer. A statistics package, which reads "censored at 60" as "more than 60", gives the same curve if it's entered as 59.
- Similar days can be of any age, and five are the least that will do.
- A trial past the best day's sellout competes for capacity as if those sellouts would have sold all of it, so it can displace sure sales.
- A quantity that's typed for a dish with too little history is set aside before the capacity is shared. One for any other dish, even 0, doesn't move the other suggestions.
- A dish often sold out if it has five or more similar days, and more than half but not all of them sold out. Once the best mix is chosen, each such dish, in menu order, gets one batch more if that fits the room that's left to share, even if it isn't expected to pay. It gets none if its suggestion is nothing, or is already more than the most that it sold on a similar day.
- Portions go up to 9,999, and a cost or a price up to $999.99. Two dishes can't have the same name.
- A cell takes up to six characters, and then one more if it's a stray key. Only a digit, or a point on Days, begins one. A dish's name is shortened to make room for the figures beside it.
- A key that can't be printed and does nothing, such as Shift-Tab or Down on the last dish, shows as ? if she types on after it, so that figure is refused too. A cost or a price can't have an exponent, as in 4e1.
- Only one copy of the program can have a folder open. A sheet.json that can't be read is left alone, and the program doesn't start. It's only read at the start, so the next save replaces any change made to it from outside.
- If the sheet's save fails, the screen says NOT SAVED and the save is tried again every few seconds. If it still fails at the end, the sheet is printed.
- If a prep list's save fails, the screen says so, and any earlier list for that day stays until she saves again. At the end, each day whose latest list wasn't saved is named.
- If anything is unsaved at the end, the exit code is 1, unless a signal stopped the program.
- "Today" is by the computer's time zone. Figures can't be entered for a day that hasn't come, or on a closed day. Closing a day hides its figures, and opening it again brings them back.
- The question about a new date comes at the next key or within a minute, even if the clock was set back. Neither answer moves the cursor or changes the screen. An Escape that's pressed before the question is drawn only brings it up.
- If the date changes while she's in a cell, the key that leaves it enters the figure, and may move the cursor or save the list. It doesn't also toggle a mark or step by a batch.
- A day's entry takes the menu's cost and price when it's first made, and keeps them unless she types others. Erasing a cost or a price puts the menu's back, and erasing the portions prepared erases the entry.
- Moving on from a cell, or pressing q, enters what was typed there. If that's refused, she stays in the cell. Escape, Ctrl-C and closing the terminal drop it.
- Only days before the one being planned count. A day counts for a dish only if some was prepared and the sales were entered. An open day that sold none of what was prepared is real zero demand.
- Leftovers are worth nothing, and a customer who's turned away costs only that sale. A batch that would just break even isn't in the best mix.
- A date has one set of marks, so rain that was marked in its plan is still marked on its day until she corrects it.
- The forecast is for the whole batches that she'd prepare, and is rounded to whole portions and dollars. The total adds up the rounded figures, and leaves out the dishes with no forecast. If those are all that's to be prepared, its waste, takings and profit are "?".
- A prep list is refused if it's over the capacity, if its day is closed or past, or if a dish with too little history has no typed quantity. Saving again replaces that day's list, and later changes don't touch it until then.
