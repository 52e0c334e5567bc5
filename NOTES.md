# Notes

## Open questions about the spec
- **Is the stall's capacity one number?** It's taken to be the most portions that the stall can prepare in a day, over all of its dishes. A dish has no limit of its own.
- **What does a sellout at 60 say about a 61st customer?** Nothing: the spec says "at least that high". So that day counts toward the chance of reaching 60, and not toward the chance of passing it. A statistics package, which reads "censored at 60" as "more than 60", gives the same curve if the sellout is entered as 59.
- **Should the sheet warn when nearly every day sold out?** It doesn't. After 29 sellouts at 50 and one day that sold 50 or 51 of 60, the estimate ends at that one day. The sheet suggests 50, with no flag or trial, until that day leaves the latest 30. It could flag an estimate whose top rests on so few days, and offer a trial.
- **Which days are similar, and how few are too thin?** The spec doesn't say. README.md gives the rule that was chosen, which needs five days. They can be of any age, so five rainy Saturdays from years ago count as enough.
- **Should a dish that always sold out get a recommendation?** The sheet says that it always sold out, and suggests the next whole batch up as a trial, since she can't learn the demand in any other way.
- **May a trial take capacity from sure sales?** It may, since it's valued as if the days that sold out at the top would have sold all of it. With room for 100, a trial batch of 100 for a dish that sold out at 5 can displace 100 portions that always sold. Trials could get only the room that's left over.
- **Should what she types move the other dishes' suggestions?** Only for a dish with too little history, whose quantity is set aside before the capacity is shared. If she types 0 for any other dish, its room isn't offered to the rest.

## Rules that must always hold
1. A sold-out day means that demand was at least that high. It's never taken for the whole demand.
2. A closed day never counts as zero demand.
3. Recommendations are whole batches, and together they fit the stall's capacity. So does a saved prep list.
4. When history is too thin or always sold out, the sheet says so.
5. No day sells more than was prepared.
6. A figure that I've entered is never lost without my being told.
7. After the date changes, nothing that I begin to type reaches any day until I've answered the question.
8. A stray key inside a figure never turns it into another figure.

## Other rules
- Portions go up to 9,999, and a cost or a price up to $999.99. Two dishes can't have the same name.
- A cell takes up to six characters, and then one more if it's a stray key. Only a digit, or a point on Days, begins one. A dish's name is shortened to make room for the figures beside it.
- A key that can't be printed and does nothing, such as Shift-Tab or Down on the last dish, shows as ? if she types on after it, so that figure is refused too. A cost or a price can't have an exponent, as in 4e1.
- Only one copy of the program can have a folder open. A sheet.json that can't be read is left alone, and the program doesn't start. It's only read at the start, so the next save replaces any change made to it from outside.
- If the sheet's save fails, the screen says NOT SAVED and the save is tried again every few seconds. If it still fails at the end, the sheet is printed.
- If a prep list's save fails, the screen says so, and any earlier list for that day stays until she saves again. At the end, each day whose latest list wasn't saved is named.
- If anything is unsaved at the end, the exit code is 1, unless a signal stopped the program.
- "Today" is by the computer's time zone. Figures can't be entered for a day that hasn't come, or on a closed day. Closing a day hides its figures, and opening it again brings them back.
- The question about a new date comes at the next key or within a minute, even if the clock was set back. Neither answer moves the cursor or changes the screen. An Escape that's pressed before the question is drawn only brings it up.
- If the date changes while she's in a cell, the key that leaves it enters the figure, and may move the cursor or save the list. It doesn't also toggle a mark or step by a batch.
- A day's entry takes the menu's cost and price when it's first made, and keeps them unless she types others. Erasing a cost or a price puts the menu's back, and erasing the portions prepared erases the entry.
- Moving on from a cell, or pressing q, enters what was typed there. If that's refused, she stays in the cell. Escape, Ctrl-C and closing the terminal drop it.
- Only days before the one being planned count. A day counts for a dish only if some was prepared and the sales were entered. An open day that sold none of what was prepared is real zero demand.
- Leftovers are worth nothing, and a customer who's turned away costs only that sale. A batch that would just break even isn't suggested.
- A date has one set of marks, so rain that was marked in its plan is still marked on its day until she corrects it.
- The forecast is for the whole batches that she'd prepare, and is rounded to whole portions and dollars. The total adds up the rounded figures, and leaves out the dishes with no forecast, so it's $0 if none has one.
- A prep list is refused if it's over the capacity, if its day is closed or past, or if a dish with too little history has no typed quantity. Saving again replaces that day's list, and later changes don't touch it until then.
