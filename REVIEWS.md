# Reviews

## 9 January 2027, at 28fea1b

I tried the built page in Chromium, with real keys and clicks. That took in the ticket's cases 1 to
6, odd figures and dates, double clicks, two tabs, full storage, and files that were cut short,
altered or opened twice. It also took in a book of 500 sent orders, an order of 60 layers and 30
pieces, and a card of four printed pages.

I also read back 300 random orders against a model of my own: 93 that can't be fired, and 207 that
can, 174 of those with a make-up run. Their windows, settings, cautions, losses and blanks all
agreed, so I found nothing wrong with the steps of 10 °C.

### Bugs

Each starts from a first visit, on 1001.

**1. A covering that's typed but not picked is shown on the form, and left out of the plan.**

- *Input:* in Printed leaves' "Covers" field, type `Gold scrolls`. Press Tab, or click another
  field. Open the route card, and send the order.
- *Right:* the covering counts, or the clerk is told that it doesn't. The spec says that a covering
  layer never comes before the one beneath it. Heats and quantities are taken when their field is
  left, and a piece that's only typed gets a warning. With Enter in place of Tab there are four
  firings, with the leaves after the gold, and 59 dinner plates.
- *Seen:* the form goes on reading "Gold scrolls" under Covers, in ordinary black text, with no
  warning there or on any sheet. The card fires the leaves in firing 2 and the gold in firing 3,
  from 57 dinner plates, and the order is sent and fixed like that. The typing goes when the sheet
  is changed, and a reload doesn't ask.
- It also lets an impossible order through. Type the same for Ivory panels, and the order can be
  sent, where Enter gives "Firing Ivory panels would ruin Gold scrolls".

**2. Tab goes astray when a count becomes 0 or stops being 0, so later counts land in the wrong
place.** Both begin by sending the order.

- *Input:* for Soup plate, enter 29 sorted and 0 out of firing 1. For Teacup, enter 29 sorted. Now
  correct the 0: type 27, Tab, and then firing 2's count, 26, Tab.
- *Right:* Tab goes to the next count that can be entered, as it does everywhere else on the sheet.
  Soup plate has 29, 27 and 26, and Teacup keeps its 29.
- *Seen:* Tab skips the rest of Soup plate's row. The 26 replaces Teacup's 29 sorted, with no
  message, and Soup plate has only 29 and 27.
- *Input, the other way:* from Soup plate's first field, type 29 and 0, and then Teacup's 29, 27,
  26, 25 and 24, with Tab after each.
- *Right:* Teacup has those five counts, and 24 are packed.
- *Seen:* after the 0, no field has the focus. Teacup's 29 is lost, and the other four each go in a
  stage early. Teacup has none packed and is 1 short, so a make-up run is offered for it.

**3. A date that's refused can leave a third date on the papers.** This one is small.

- *Input:* set "Wanted by" to 15 June 2027. Click its day, type 31, and open the confirmation.
- *Right:* there's no 31 June, so the date stays 15 June, as a refused figure stays what it was.
- *Seen:* a notice says that the date is invalid, but not that the saved one has changed. The
  confirmation says "June 3, 2027", which nobody asked for. Typing `01 15 28` over the same date
  gives "Enter the year in full", and 15 January 2027 is saved.

### For the owner to decide

- **A tab that's still open from before the steps can spoil a sent order.** The last closing note
  warned of this, and I tried it with the page as it was at de24d9c. Send 1001 in a new tab, and
  type a letter of the pattern name in the old one. Run 1's card then says 765 °C where it said 760,
  with no warning. It's worse if Mazarine ground is first made 970–1021. The old tab says that it
  can't read the book, but still saves over it. That took away the run, its count and a new order
  1004, which were then only in the order book's file of unread text. Is reloading every tab after
  an update enough?
- **A card can still ask for a setting that isn't on the dial,** which is the README's open
  question. Gold lines at 781–788 gives "Firing 3 at 784 °C". The caution doesn't say that the dial
  can't be set there, and either guess, 780 or 790, spoils the gold. It can also happen with no
  narrow range at all. With Ivory panels at 821–880 and Gold lines at 740–825, the lines go into
  firing 2 and make it 823 °C, though firing 3 would have taken them. Should such an order be held
  back, or say more?
- **A narrow window's caution can now promise room that isn't there.** Gold lines at 781–790 is set
  to 790, its very limit, and the card says "The kiln has only 9 °C to stray". One degree hotter
  would burn it. That's just what the ticket asks for. Should it also say "close to the top"?
