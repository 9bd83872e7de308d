# Reviews

## January 8, 2027, at d4d34b3

**Tried,** in page tests and on the built site in Chromium: renames and merges with odd names, Undo and
picks; double clicks; two tabs; full storage; a saved book that's cut short; awkward CSV files and a
download brought back; half-typed amounts and dates, in four languages; bad addresses; large books; and
six yearly increases in a row. 1,800 prices on three generated books matched a separate model, before
and after two increases, a rename and two withdrawals. I found no way to break SPEC.md's three rules or
the rename's three. I had no spreadsheet program to try. "The sample" below is as of March 1, 2027.

### Bugs, worst first

**1. After a save fails in one tab, that tab erases what another tab has saved.**

- Input: import 500 products, 10 customers and 1,000 net prices with no last day into an empty book.
  With "Raise net prices too", apply 5% from June 1 of 2027, 2028, 2029 and 2030. The fourth doesn't fit
  in Chromium's storage, and the page says that it couldn't be saved. In a second tab, add the customer
  "Zed", who is saved and outlasts a reload. Back in the first tab, press Undo.
- Right: Zed stays. README.md says that Undo is cleared "by a change in another tab".
- Seen: Undo is still offered, and Zed is gone from both tabs and from storage. Neither tab says so.
- A short way, on the sample: with `set_storage_full(true)`, rename Dairy to Chilled. Turn that off, and
  rename Pantry to Larder in a second tab. Either Undo or another rename in the first tab loses Larder.

**2. An import drops the apostrophe from a name such as `'24 Rioja`, and so misses the real product.**

- Input: add the product `'24 Rioja` by hand, in Wine, at $100 with a cost of $60. Import a products
  file of your own with the row `'24 Rioja,Wine,110,70`.
- Right: one change, to $110 and $70, since the name is just the book's. README.md takes a ' off only
  where a download put it, and `'Nduja` does keep its own.
- Seen: 1 new and 0 changed, with no error. The book gets a second product, `24 Rioja`, and the real one
  stays at $100. Later products and agreements files that name `'24 Rioja` go to that copy too, so a
  promise of $90 on it is previewed for the wrong product. `'90s` and `'00' flour` lose theirs as well.

**3. With 2,000 products, three screens freeze for up to minutes.**

- Input: import 2,000 products at $30 in 20 categories, 300 customers in 10 groups, and 3,000 net prices
  of $27, each for one customer and one product. Each import takes about 2 s, and no limit is given.
- Right: seconds. Each customer has only 10 agreements, and one's sheet opens in 0.5 s.
- Seen, on `stet build`'s site, in the faster of two runs: Agreements opened in 43 s, Increase in 60 s and
  Saved views in 147 s. Typing one digit in "Raise prices by" then took 213 s. Increase opens on all
  products, so the wait comes before a category can be picked or Withdraw pressed.
- Smaller books get slower with age. With 500 products, 200 customers and 1,000 net prices, Increase went
  from 6 s to 25 s after five yearly increases, and Saved views took 41 s after six.

**4. Empty headings turn off the check for a row that's too long.**

- Input: a products file headed `Product,Category,List price,Cost,,`, as a spreadsheet with spare columns
  writes it, and the hand-typed row `Saffron,Pantry,$1,250.00,900.00`.
- Right: an error. README.md says that "a row with something past the last heading is bad".
- Seen: no error. It's previewed with a list price of $1.00 and a cost of $250.00, and a warning of thin prices.

### For the owner to decide

Most of these are deliberate, but could hurt someone.

1. **Only a products file warns of thin prices.** An agreements file that promises butter at $4.50, on a
   cost of $35.00, gets no warning, though the editor has one. Nor does a customers file that moves
   someone onto a price with a 9% margin.
2. **A merge can raise a net price that a sheet shows as "through" a day.** Give Restaurants sugar at
   $32.00 through December 31, and Casa Lucia 7% off Pantry. Merge Dry goods into Pantry, and Casa Lucia
   pays $35.34. The question says only that prices may change, and never whose.
3. **A merge is refused if both categories have a discount for the same buyers on the same day,** even a
   past one. The ticket doesn't foresee that, and it's likely for "Bev" and "Beverages".
4. **A products file's new category holds on every day, whatever its starting day.** Move espresso beans
   to Pantry with amounts starting June 1. Juniper Café goes from $53.36 to $55.68 today and for past
   days, while the preview says "amounts start Jun 1, 2027".
5. **Deleting a promise gets no warning.** One click takes Alder's espresso from $49.50 to $53.36.
   Deleting Restaurants says that 2 agreements go, but not that one is a running promise.
6. **A row and its explanation can say "promised through" a day that won't hold.** Give Casa Lucia its own
   promise of $41 for olive oil from March 10. The summary says "safe through Mar 9", but the explanation
   still says that $37.50 is promised through March 21.
7. **The Increase pick can name a category that's gone.** Pick Dairy and Pantry, and rename Dairy in
   another tab. Both stay picked, but only Pantry's 4 products would be raised. A pick also keeps its new
   name after "Go back to the sample" has brought back the old one.
8. **A small increase can lock in a large one.** Apply 5% on everything from April 1, and then 1% on Dairy
   from today. Neither can be withdrawn, and after a reload there's no Undo.
9. **Redo can apply an increase from a day that has passed.** Undo one that starts on March 1, leave the
   tab open, and Redo on March 3.
10. **A book outgrows the browser's 5 MB or so.** With 1,000 net prices, each yearly increase added about
    0.6 MB, to 4.2 MB after six. The page says when a save fails, but not how to make room.
11. **A customer's price sheet is downloaded with no byte order mark,** unlike the Import screen's files.
    So Excel is likely to garble a name such as "Crèmerie".
12. **A blank row above the headings is refused if it's written as `,,,`,** as a spreadsheet would write
    it. Only a wholly empty line is skipped.

## January 8, 2027, again, at 2ef1bd4

**Tried,** on the built site in Chromium, where the review above didn't look: the owner's rules against
the preview's totals; pickers by keyboard and with many matches; saved views with odd or renamed names;
sorting; dates in the years 0 and 9999, and the largest order; editing and deleting a net price that an
increase split; backups mended by hand; a large unreadable book; midnight with unsaved work; a killed
browser; files that are cut short, joined or end their lines in CR; and ended deals in a book of the
owner's size. I found no way to break SPEC.md's three rules. The code hasn't changed, so the four bugs
above still stand, and the numbers here go on from theirs. "The sample" is again as of March 1, 2027.

### Bugs, worst first

**5. An increase whose "On" field reads "Dairy" raises every product.**

- Input: on the sample's Increase screen, type `Dairy` in "On", and press Tab to go to "Starting". Enter
  March 1, 2027, press "Apply increase" and accept.
- Right: only Dairy's 4 products rise, or else the page doesn't go on showing "Dairy" as what it's on.
  The agreement editor refuses a name that's typed but not picked.
- Seen: the field still reads "Dairy" when the question opens, and all 16 products rise. Espresso beans
  go from $58.00 to $60.90. The preview is of all 16, and the question says "5% on 16 products", but
  nothing says that "Dairy" was ignored. It starts today, so it can't be withdrawn, and a reload clears
  Undo. Clicking elsewhere leaves the field as Tab does. Enter does pick Dairy.

**6. A customer who's raised only after their promise ends is counted as reached.**

- Input: on the sample, give Blue Door Bakery a promise of $37 on butter, from March 1 through June 30.
  Preview 5% on butter from April 1, with "Raise net prices too".
- Right: "Customers reached" is 11 of 12. The owner's rule 5 in README.md says that "a customer who's
  raised only when their shield ends counts as shielded, and not as reached". Blue Door pays $37.00
  through June 30, and its net price of $38.00, raised to $39.90, takes over only on July 1.
- Seen: 12 of 12, with Blue Door counted both as reached and as shielded. README.md does have the preview
  list a fixed price that takes over later, but makes no exception to rule 5 for one.

**7. A product can't be picked if 100 others come before it and have its name inside theirs.**

- Input: into the sample, import `Beef steak 1` to `Beef steak 100`, and `Tea`. Start an agreement, and
  type `Tea` in "What it's on".
- Right: Tea is offered, since that's its whole name.
- Seen: the 100 steaks are offered, with no sign that the list is cut short, and Enter picks "Beef steak
  1". There's nothing more to type, and a space on either side matches nothing. So the editor can't put a
  deal on Tea. The Increase screen's "On" doesn't offer it either.

**More of bug 3: ended deals slow a book of the owner's own size.** Take 500 products, 200 customers and
1,000 net prices, where Agreements opens in 2 s. Add a discount for everyone on all products that ended
last December. Typing a name of 12 letters in its editor took 19 s. With 12 such past sales, Agreements
opened in 18 s, and saving an unrelated net price there took 16 s.

### For the owner to decide

13. **A supplier's cost file keeps a mistaken increase from being withdrawn.** Apply 5% from April 1, with
    no rise in costs, and import a cost of $35.10 for butter. Withdraw names butter, leaves it rising to
    $49.88, and takes the increase off the list. That's rule 4, but a monthly file can touch every
    product. With 500 of them, the question is one paragraph of 500 names.
14. **An increase splits a net price into two agreements of one name, and the editor doesn't mention the
    other.** Apply 5% from April 1 with net prices. Change Blue Door's butter to $45, and it falls to
    $39.90 on April 1, without the warning that a list price would get. Delete it, and it's back then.
15. **The editors don't warn of a thin discount, list price or cost.** 50% off butter, at a margin of
    -47%, saves without a word. So does a cost of $260 for sugar that lists at $38. The warning that
    point 1 speaks of is only for net prices and promises.
16. **A price's return can't be entered before its cut.** Set butter to $47.50 from May 1, as it is now,
    and then to $42 from April 1. The first is dropped without a word, so $42 holds for good.
17. **A mended backup with a misspelt key loses that part of the book.** Change `"agreements"` to
    `"agreemnts"`, and it's restored with none of its 22. The question doesn't say what a backup holds.
18. **A row with too few cells isn't an error.** A products file that's cut off at `"Butter, 10 lb",4` is
    previewed as a list price of $4.00. Nor is a row that spills into an ignored column, which mending bug 4
    may not catch: under `Product,Cost,Notes`, an unquoted `1,035.00` is a cost of $1.00.
19. **A saved view that's filtered to a customer goes empty when they're renamed.** It says "No results",
    though their finding is still there.
20. **The Increase screen offers a category and a product of one name as two rows that look the same,**
    such as "Honey" and "Honey". The agreement editor marks the category.
