# Reviews

The four bugs below have been mended, and the owner has answered every question. README.md says what
holds now.

## 9 January 2027, at 28fea1b

I tried the built page in Chromium, with real keys and clicks. That took in the ticket's cases 1 to
6, odd figures and dates, double clicks, two tabs, full storage, and files that were cut short,
altered or opened twice. It also took in a book of 500 sent orders, an order of 60 layers and 30
pieces, and a card of four printed pages.

I also read back 300 random orders against a model of my own: 93 that can't be fired, and 207 that
can, 174 of those with a make-up run. Their windows, settings, cautions, losses and blanks all
agreed, so I found nothing wrong with the steps of 10 °C.

### Bugs

Each starts from a first visit, on 1001.

**1. A covering that's typed but not picked is shown on the form, and left out of the plan.**

- *Input:* in Printed leaves' "Covers" field, type `Gold scrolls`. Press Tab, or click another
  field. Open the route card, and send the order.
- *Right:* the covering counts, or the clerk is told that it doesn't. The spec says that a covering
  layer never comes before the one beneath it. Heats and quantities are taken when their field is
  left, and a piece that's only typed gets a warning. With Enter in place of Tab there are four
  firings, with the leaves after the gold, and 59 dinner plates.
- *Seen:* the form goes on reading "Gold scrolls" under Covers, in ordinary black text, with no
  warning there or on any sheet. The card fires the leaves in firing 2 and the gold in firing 3,
  from 57 dinner plates, and the order is sent and fixed like that. The typing goes when the sheet
  is changed, and a reload doesn't ask.
- It also lets an impossible order through. Type the same for Ivory panels, and the order can be
  sent, where Enter gives "Firing Ivory panels would ruin Gold scrolls".

**2. Tab goes astray when a count becomes 0 or stops being 0, so later counts land in the wrong
place.** Both begin by sending the order.

- *Input:* for Soup plate, enter 29 sorted and 0 out of firing 1. For Teacup, enter 29 sorted. Now
  correct the 0: type 27, Tab, and then firing 2's count, 26, Tab.
- *Right:* Tab goes to the next count that can be entered, as it does everywhere else on the sheet.
  Soup plate has 29, 27 and 26, and Teacup keeps its 29.
- *Seen:* Tab skips the rest of Soup plate's row. The 26 replaces Teacup's 29 sorted, with no
  message, and Soup plate has only 29 and 27.
- *Input, the other way:* from Soup plate's first field, type 29 and 0, and then Teacup's 29, 27,
  26, 25 and 24, with Tab after each.
- *Right:* Teacup has those five counts, and 24 are packed.
- *Seen:* after the 0, no field has the focus. Teacup's 29 is lost, and the other four each go in a
  stage early. Teacup has none packed and is 1 short, so a make-up run is offered for it.

**3. A date that's refused can leave a third date on the papers.** This one is small.

- *Input:* set "Wanted by" to 15 June 2027. Click its day, type 31, and open the confirmation.
- *Right:* there's no 31 June, so the date stays 15 June, as a refused figure stays what it was.
- *Seen:* a notice says that the date is invalid, but not that the saved one has changed. The
  confirmation says "June 3, 2027", which nobody asked for. Typing `01 15 28` over the same date
  gives "Enter the year in full", and 15 January 2027 is saved.

### For the owner to decide

- **A tab that's still open from before the steps can spoil a sent order.** The last closing note
  warned of this, and I tried it with the page as it was at de24d9c. Send 1001 in a new tab, and
  type a letter of the pattern name in the old one. Run 1's card then says 765 °C where it said 760,
  with no warning. It's worse if Mazarine ground is first made 970–1021. The old tab says that it
  can't read the book, but still saves over it. That took away the run, its count and a new order
  1004, which were then only in the order book's file of unread text. Is reloading every tab after
  an update enough?
- **A card can still ask for a setting that isn't on the dial,** which is the README's open
  question. Gold lines at 781–788 gives "Firing 3 at 784 °C". The caution doesn't say that the dial
  can't be set there, and either guess, 780 or 790, spoils the gold. It can also happen with no
  narrow range at all. With Ivory panels at 821–880 and Gold lines at 740–825, the lines go into
  firing 2 and make it 823 °C, though firing 3 would have taken them. Should such an order be held
  back, or say more?
- **A narrow window's caution can now promise room that isn't there.** Gold lines at 781–790 is set
  to 790, its very limit, and the card says "The kiln has only 9 °C to stray". One degree hotter
  would burn it. That's just what the ticket asks for. Should it also say "close to the top"?

## 9 January 2027, a second look, at 7850161

I tried the built page in Chromium, where the review above hadn't looked: Undo from the keyboard,
a phone's touch screen, accents and odd characters, the Back button, blocked storage, and the order
book's search, sorting and pages. I printed both papers from dark mode, with 22 pieces.

In 50 random orders, pressing remedies at random always ended with no problem, and Undo and Redo
retraced each. Twelve sessions of 260 random clicks and keys raised no error, and the form kept in
step with the saved order. I found one bug. The program hasn't changed since the three above.

### Bug

**4. Ctrl+Z can keep the last change, and silently take back an earlier heat limit in its place.**
It can be worse than bug 1, since nothing on the screen shows it.

- *Input:* from a first visit, on 1001, in a window of 1366 × 768, change Gold lines' limit to 750
  and press Enter. Scroll down, pick Teapot from the list of shapes, and press **Add piece**. Press
  Ctrl+Z once. Open the route card, and send the order.
- *Right:* the teapot goes, and the limit stays 750, so firing 3 is at 740 °C. That's what the Undo
  button does here, and what Ctrl+Z does after a layer is unticked. Even doing nothing would be
  safe. The spec says that no decoration endures more heat than its stated limit.
- *Seen:* the key seems to do nothing. The teapot stays, the page doesn't scroll, and the chart
  still reads "Firing 3 at 740 °C" and 740–750 for Gold lines. But the limit's field, which is off
  the top of the screen, has gone back to 790, and the next click saves that with no message. The
  card says "Firing 3 at 760 °C" and "never pass 790", and the order is sent and fixed like that.
  That's 10 °C over the limit that the clerk entered.
- Ctrl+Z also takes back the limit, and keeps the last change, after a layer is added, or a covering
  is picked or dropped with its ×. It takes back other typing too. Saucer's quantity of 36 went back
  to 24, out of sight. In a new order for "Lady Grey", adding a layer and pressing Ctrl+Z kept the
  layer, and saved the customer as "L".

### For the owner to decide

- **Looking through the materials by keyboard loses the supplier's range.** Give Gold lines a limit
  of 750, Tab to its Material, and press Down and then Up. It's burnish gold again, but its limit is
  790, and the card fires it at 760 °C. README.md does say that another material brings its own
  range. Should the page say so when that replaces a range that the clerk entered?
- **The works' own losses don't reach the first order of a new tab.** In a new order, set "Each
  enamel firing" to 8%. Open the page in another tab, and press **New order**. It allows 2%, and
  would draw too few blanks. A new order takes the losses of the open one, as README.md says, but a
  new tab opens on the oldest, which is the example. Should it take the newest order's?
- **A layer's exact name, with Enter, can pick another layer under "Covers".** Rename Printed leaves
  "Printed roses", and Painted roses "Roses". For Gold lines, type `Roses` and Enter. It covers
  Printed roses, which is first in the list, and the form shows that. Should an exact name win?
- **Only a card's first page says whose it is.** The example's card takes two A4 pages, and the
  second has no order number, run or customer. On a longer card, whole firings are on such pages.
  Should each page carry the order and run, in case two cards' pages get mixed?
