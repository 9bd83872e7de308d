# Reviews

## January 8, 2027, at d4d34b3

**Tried,** in page tests and on the built site in Chromium: renames and merges with odd names, Undo and
picks; double clicks; two tabs; full storage; a saved book that's cut short; awkward CSV files and a
download brought back; half-typed amounts and dates, in four languages; bad addresses; large books; and
six yearly increases in a row. 1,800 prices on three generated books matched a separate model, before
and after two increases, a rename and two withdrawals. I found no way to break SPEC.md's three rules or
the rename's three. I had no spreadsheet program to try. "The sample" below is as of March 1, 2027.

### Bugs, worst first

**1. After a save fails in one tab, that tab erases what another tab has saved.**

- Input: import 500 products, 10 customers and 1,000 net prices with no last day into an empty book.
  With "Raise net prices too", apply 5% from June 1 of 2027, 2028, 2029 and 2030. The fourth doesn't fit
  in Chromium's storage, and the page says that it couldn't be saved. In a second tab, add the customer
  "Zed", who is saved and outlasts a reload. Back in the first tab, press Undo.
- Right: Zed stays. README.md says that Undo is cleared "by a change in another tab".
- Seen: Undo is still offered, and Zed is gone from both tabs and from storage. Neither tab says so.
- A short way, on the sample: with `set_storage_full(true)`, rename Dairy to Chilled. Turn that off, and
  rename Pantry to Larder in a second tab. Either Undo or another rename in the first tab loses Larder.

**2. An import drops the apostrophe from a name such as `'24 Rioja`, and so misses the real product.**

- Input: add the product `'24 Rioja` by hand, in Wine, at $100 with a cost of $60. Import a products
  file of your own with the row `'24 Rioja,Wine,110,70`.
- Right: one change, to $110 and $70, since the name is just the book's. README.md takes a ' off only
  where a download put it, and `'Nduja` does keep its own.
- Seen: 1 new and 0 changed, with no error. The book gets a second product, `24 Rioja`, and the real one
  stays at $100. Later products and agreements files that name `'24 Rioja` go to that copy too, so a
  promise of $90 on it is previewed for the wrong product. `'90s` and `'00' flour` lose theirs as well.

**3. With 2,000 products, three screens freeze for up to minutes.**

- Input: import 2,000 products at $30 in 20 categories, 300 customers in 10 groups, and 3,000 net prices
  of $27, each for one customer and one product. Each import takes about 2 s, and no limit is given.
- Right: seconds. Each customer has only 10 agreements, and one's sheet opens in 0.5 s.
- Seen, on `stet build`'s site, in the faster of two runs: Agreements opened in 43 s, Increase in 60 s and
  Saved views in 147 s. Typing one digit in "Raise prices by" then took 213 s. Increase opens on all
  products, so the wait comes before a category can be picked or Withdraw pressed.
- Smaller books get slower with age. With 500 products, 200 customers and 1,000 net prices, Increase went
  from 6 s to 25 s after five yearly increases, and Saved views took 41 s after six.

**4. Empty headings turn off the check for a row that's too long.**

- Input: a products file headed `Product,Category,List price,Cost,,`, as a spreadsheet with spare columns
  writes it, and the hand-typed row `Saffron,Pantry,$1,250.00,900.00`.
- Right: an error. README.md says that "a row with something past the last heading is bad".
- Seen: no error. It's previewed with a list price of $1.00 and a cost of $250.00, and a warning of thin prices.

### For the owner to decide

Most of these are deliberate, but could hurt someone.

1. **Only a products file warns of thin prices.** An agreements file that promises butter at $4.50, on a
   cost of $35.00, gets no warning, though the editor has one. Nor does a customers file that moves
   someone onto a price with a 9% margin.
2. **A merge can raise a net price that a sheet shows as "through" a day.** Give Restaurants sugar at
   $32.00 through December 31, and Casa Lucia 7% off Pantry. Merge Dry goods into Pantry, and Casa Lucia
   pays $35.34. The question says only that prices may change, and never whose.
3. **A merge is refused if both categories have a discount for the same buyers on the same day,** even a
   past one. The ticket doesn't foresee that, and it's likely for "Bev" and "Beverages".
4. **A products file's new category holds on every day, whatever its starting day.** Move espresso beans
   to Pantry with amounts starting June 1. Juniper Café goes from $53.36 to $55.68 today and for past
   days, while the preview says "amounts start Jun 1, 2027".
5. **Deleting a promise gets no warning.** One click takes Alder's espresso from $49.50 to $53.36.
   Deleting Restaurants says that 2 agreements go, but not that one is a running promise.
6. **A row and its explanation can say "promised through" a day that won't hold.** Give Casa Lucia its own
   promise of $41 for olive oil from March 10. The summary says "safe through Mar 9", but the explanation
   still says that $37.50 is promised through March 21.
7. **The Increase pick can name a category that's gone.** Pick Dairy and Pantry, and rename Dairy in
   another tab. Both stay picked, but only Pantry's 4 products would be raised. A pick also keeps its new
   name after "Go back to the sample" has brought back the old one.
8. **A small increase can lock in a large one.** Apply 5% on everything from April 1, and then 1% on Dairy
   from today. Neither can be withdrawn, and after a reload there's no Undo.
9. **Redo can apply an increase from a day that has passed.** Undo one that starts on March 1, leave the
   tab open, and Redo on March 3.
10. **A book outgrows the browser's 5 MB or so.** With 1,000 net prices, each yearly increase added about
    0.6 MB, to 4.2 MB after six. The page says when a save fails, but not how to make room.
11. **A customer's price sheet is downloaded with no byte order mark,** unlike the Import screen's files.
    So Excel is likely to garble a name such as "Crèmerie".
12. **A blank row above the headings is refused if it's written as `,,,`,** as a spreadsheet would write
    it. Only a wholly empty line is skipped.
