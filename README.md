# China Decoration Order

A pottery's order form for decorated dinner services. It groups colours, transfers and gilding into
kiln firings, catches a layer that a later, hotter firing would ruin, and works backward through the
expected breakage to the blanks that are needed. It prints a confirmation for the customer and a
route card for the decorating shop. Then it follows the order through the shop, and makes up what
breaks.

It's a web page with no server, written in Stet. Stet's pages are experimental, and this one has
only been tried in Chromium.

    stet run --watch    # serves it at http://127.0.0.1:8080
    stet test           # runs the tests, some of which need Chromium
    stet prove          # proves the claims
    stet release        # writes the site to site/dist

## Using it

It opens on an example, with links to two more that have something wrong with them.

1. Press **New order**, and enter the customer and their wishes about dishwashers and microwaves.
2. Add the layers in any order. Give each its firing range, and say which others it covers. Click a
   layer to change its material, colour or motif.
3. Add the pieces, untick any layer that a piece goes without, and set the expected losses.
4. Watch the plate and the firing plan. If the order can't be made, the form says why, and usually
   offers changes that would mend it. **Keep A clear of B** takes that covering away, and lists the
   two under the layers as a pair that mustn't overlap.
5. Print the **Confirmation** and the **Route card**. Until the order is sent, neither is issued
   while there's a problem. Each stage on the card has a box for each piece's "Good pieces out".
6. On the **Shop** sheet, send the order, and enter the counts as they come back.

Orders are saved in the browser as you go. A figure or a typed date is saved when you press Enter or
leave its field, and a piece when you press **Add piece**. The browser asks before a reload would
lose any of those.

A piece that's only typed stays in the form until another order is opened. While it has a name, a
warning above each paper and the Shop sheet says that it isn't added. That isn't printed, and holds
nothing back. If saving fails, a warning stays until it works again, and the papers can still be
printed.

A **Wanted by** date has to be whole, and in the years 1000 to 9999. If it's refused, the one from
before the typing stays, and a message says so, as it does for a figure. Emptying the whole field
removes the date, and one from the calendar is saved at once. One Undo takes back a whole change.

Under **Covers**, pick a layer from the list, or type its full name and leave the field. Capitals
and extra spaces don't matter, but it has to name exactly one other layer. Anything else that isn't
blank is cleared, and a message says that no covering was added. That stays until it's dismissed, a
covering is made in that field, or the page is reloaded. A pick takes only what's picked. The
browser asks before a reload would lose what's typed there.

The **Order book** opens, repeats and deletes orders, and saves one to a file or opens one from a
file. A repeat starts with no "Wanted by", and an order from a file keeps its date. If the saved
book can't be read, the page starts again from the examples, and the order book offers the old one's
text as a file. Undo covers the open order, until you open another, reload, or change the book in
another tab.

Ctrl+Z and Ctrl+Shift+Z do what the Undo and Redo buttons do. While a field is being typed in, they
undo and redo only that field's typing, until it's entered or left. In the letterhead and the order
book, they change no order. A date's typing can be undone, but not redone.

The materials' ranges and care are illustrative figures for bone china. Correct the range and the
dishwasher rating from your supplier's sheet, since the plan is only as good as those.

## The kiln's setting

- **A firing is set to the multiple of 10 °C that's nearest the exact middle of its window,** or the
  cooler of two that are equally near. Its loss is charged by that setting. A layer's range is still
  entered to the degree.
- **A window with no multiple of 10 in it is set to its middle,** to the degree and rounded down. So
  781 to 788 is fired at 784, since 780 would underfire a layer and 790 would burn one. The order
  still gets its papers.
- **An order that was sent before the steps came in keeps its settings,** which are the middle of
  each window to the degree, and the losses that go with them. So do its make-up runs, and its copy
  in a file. It takes the steps if run 1 is cancelled, and a repeat of it has them.
- **A window of under 10 °C gets a caution** that gives the room on each side of the setting, as in
  "9 °C down and 0 °C up", or says that there's none. A wider one gets a caution if its setting is
  less than 5 °C from the bottom or the top.

## In the shop

The **Shop** sheet follows an order from its blanks to its packing.

- **Send to the shop** starts run 1, with the route card's blanks. While an order has a run, only
  its customer, pattern name, date, notes and quantities can change. An order with a problem can't
  start any run.
- **Counts** are the good pieces out of each stage, entered in the order of the piece's route. Each
  is a whole number from 0 up to the count before it, or the blanks. A 0 ends that piece's run. A
  count can be corrected, though not to below the next, and only the last can be cleared.
- **After a count is typed, Tab goes to the next count's field,** as the sheet stands once that
  count is taken or cleared, and on into the next run. Shift+Tab goes to the one before. With
  nothing typed, they also stop at the buttons between runs.
- **What's expected** of a piece is its last count in each run, or its blanks, less the stated loss
  of each stage still to come. It's short or spare by that, against the quantity as it now stands.
  What's counted out of inspection is packed.
- **Start a make-up run** starts the next run, with the fewest blanks that cover each short piece.
- **Each run has its own route card,** which no later quantity changes. A make-up run keeps the
  order's firings, with their numbers, settings and windows. Its card leaves out the other pieces,
  and any firing, layer or pair that none of its own has. The confirmation never mentions runs.
- **Only the latest run can be cancelled,** while it has no counts, and its number is then free.
- **The order book** calls an order with a run and no problem "Complete" once every quantity is
  packed, "Short" while any piece is short, and otherwise "In the shop". Runs and counts follow
  Undo, reloading and files. A repeat has none, and nor has an older book or file. One with
  impossible runs or counts is refused whole.

## The rules that it keeps

### Proved

These are proved for every order, with three limits that they all share:

- **They go by the order as it's saved.** That a control saves what the clerk meant, that the
  browser keeps it, and that the screen and the papers show the results, are only tested.
- **They're about this version of the page.** A tab that's still open from an older one can change a
  sent order's settings, or lose its runs. Reload every tab after an update.
- **They don't rule out a panic,** which is an error that stops the page from finishing a step.

The firings:

- **No layer gets more heat than its limit,** in its own firing or any later one. That holds
  anywhere in the window that's given for each firing, and the kiln's setting is inside that window.
- **Every layer goes on for just one firing,** and that's hot enough for it.
- **A covering layer never comes before the one beneath it.** They share a firing only if the lower
  one can be covered before it's fired, and then it goes on first.
- **The plan has the fewest firings** that keep those three rules for the pattern as a whole, and
  layers are refused only if no plan could keep them.
- **Layers that are refused always get a reason, and a true one:** a range that's upside down, a
  circle of coverings, or a chain whose top needs more heat than its bottom can stand. Putting that
  into words is only tested.

The kiln's setting:

- **It's the step of 10 °C that's nearest the middle of the window,** or the cooler of two. It's the
  middle itself if the window has no step in it, or the order was sent before the steps came in.
- **The steps never change which layers go into a firing, or its window.**
- **A firing gets a caution just when its setting is less than 5 °C from an end of its window,**
  as it always is in a narrow one. Which caution it gets is only tested. So is that none promises
  more room than the window leaves, though that test tries every window.

The blanks:

- **They're whole pieces that cover the order after each loss,** and one fewer wouldn't.
- **A piece is charged for sorting, for each firing that has one of its layers, and for
  inspection,** once each and in that order. A firing that's set to 1000 °C or more is charged the
  hard rate, and any other the enamel rate.

The papers:

- **An order is ready for the shop just when it has no problems.** That's when its layers can be
  fired and meet the customer's wishes, no piece would take over a million blanks on that plan, no
  two layers or two pieces have one name, every layer is on some piece, and nothing is missing: the
  customer, a layer, a piece, a piece's name or a cypher's letters. Which names count as the same is
  only tested, as is naming the right problem when it isn't about the firings.
- **The papers have the same firings, settings and counts as the form,** until the order is
  sent. Then each card has its run's counts.
- **A piece counts as microwave safe only if none of its materials has metal,** which all gilding
  but mica gold does, and as dishwasher safe only if each of its layers is marked so. The advice on
  care calls the whole service safe just when every layer is.

Layers that are kept clear:

- **Two layers are never both a pair and listed as one directly covering the other.**
- **Only the "Keep clear" remedy makes a pair.** It lasts until it's dropped, either layer is
  removed, or one is said to cover the other, by hand or by a remedy. Dropping it brings no covering
  back.
- **Both papers have a pair just while some piece has both layers,** and the route card has it
  under each of the two. A run's card goes by that run's pieces.

Runs:

- **Starting a run leaves no piece expected short, and one blank fewer of any piece in it would.**
  The next run can start just when the order has no problem and some piece is short. It has only
  the short pieces.
- **While an order has a run, no edit changes its layers, pairs, ticks, wishes or losses, or which
  pieces it has,** from any tab. A run keeps its pieces and blanks until it's cancelled whole, which
  only the latest can be, while it has no counts. That Undo takes one back whole is only tested.
- **An order is sent with the settings that the form had, and no edit changes them while it has a
  run.** That an order which was saved before the steps opens with its old ones is only tested.
- **Within a run, a piece's count never rises from one stage to the next,** and none follows a 0. A
  count is taken just when the rules above allow it, and changes no other piece or run.
- **What's expected and packed, and whether an order is "Complete", "Short" or "In the shop",**
  follow the rules under "In the shop". The figures in the Short and Spare columns are only tested.
- **A run's card has the order's own firings and settings, and just that run's pieces and blanks,**
  whatever the quantities have become. It has a layer or a stage just if one of those pieces does.
  That every run gets a card is only tested.
- **No edit makes runs or counts that a file or a book would be refused for.**

Changing an order, in the parts that no run has fixed:

- **No two layers or two pieces have one id, and nothing names a layer that isn't there,** whatever
  edits, remedies and Undo have been through.
- **A covering, a heat, a dishwasher rating, an unticked layer, a quantity, a wish or a loss changes
  only by an edit or a remedy that names it,** and then as that asks. So do the customer's details,
  the notes, and a layer's name and looks. There are two exceptions. Another material brings its own
  range and rating, and may bring its colour. And when a layer is removed, whatever covered it comes
  to cover what it covered, unless those two are a pair.
- **Once a layer is given another material, by hand or by a remedy, it can't be covered before it's
  fired** until that's ticked again. Choosing the same material changes nothing.
- **An edit is made to the order as it's saved,** or dropped if that's been deleted, and leaves the
  other orders alone. Undo and Redo are refused if the saved order isn't the one on the screen.
  Which version they put back is only tested.
- **Within one book, order numbers are distinct and aren't reused.**
- **No order is deleted until the clerk has said yes to a question.** That the right order goes,
  and that the whole book is never replaced, are only tested. This proof relies on Stet's
  experimental model of a page.
- **A file gives back the order that was saved in it,** and that's entered under a new number with
  the same details, notes, layers, pairs, pieces, wishes, losses and runs. That leaves out an order
  whose ids were put beyond 0 to 4,294,967,295 by editing the browser's storage.

In site/src/rules, what's asked is written out in soundness.stet, routes.stet, readiness.stet,
requests.stet and shop_requests.stet, and the claims are on the code that has to meet it. harms.stet
says the main ones again in other terms.

### Checked as it runs

- A file or a saved book is tested against the rules on ids, pairs, order numbers and the ranges of
  its figures as it's read, and is refused whole if it breaks one. A field that's been cut out by
  hand gets its default, if it has one, so a layer with no material becomes an enamel. A book or a
  file from before there were pairs or runs opens with none.
- So are its runs. Run 1 has every piece, and each later run has some, once each. Their blanks are
  the fewest for what they were to deliver, their counts keep the rules and fit the route, and the
  order has no problem but with its customer or a quantity. Either all go in steps, or none does.
- A heat, a quantity, a loss or a count is tested against its range as it's entered. If it's
  refused, the old one stays, and a message for that figure says so until it's mended or dismissed,
  or the page is reloaded.

### Only tested

- That each control asks for the edit that its label says, that the form and the papers show the
  results above, and that only an order that's ready or sent gets papers. Page tests read
  back the firings, the charts, the counts and both papers. site/src/clerk.tests also plays random
  sessions, and judges the printed route card by the brief alone. site/src/pairs.tests plays others,
  and checks what both papers say about pairs. site/src/shop_sessions.tests plays the Shop sheet in
  two tabs, against a plain model. site/src/older_runs.tests opens an order that was sent before
  the steps.
- That the form shows as fixed just what a run fixes.
- Which remedies are suggested, that they help, and that a press takes only the one that it's on.
- That a list of names on the papers can be read in only one way.
- That a piece which is only typed is kept, is warned of, and never passes to another order.
- That a repeat has no date and no runs, and keeps all the rest.
- That a covering, count or date which is typed and left is saved, or the clerk is told otherwise.
- Where Tab goes from a count.
- That Ctrl+Z never changes a field that the clerk isn't in, except as Undo would. Those tests press
  real keys in Chromium.
- Undo's steps, saving, the warnings about what isn't saved, a tab that has missed another's
  changes, the date of issue, and the phone and print layouts.

## What was decided where the brief is silent

These have limits that the owner has accepted:

- **The book is kept whole in the browser's storage.** A browser that's killed can lose about a
  minute of changes, and then use those orders' numbers again. If two tabs save within a few
  milliseconds, one change is lost.
- **The blank's own heat limit isn't checked.** The kiln is set near the middle of its window, so a
  range of 1020 to 1400 °C is fired at 1210.
- **A covering counts even when no piece has both layers,** since a service is fired together. So an
  order can be refused, with a reason that says that both would be on the ware, although each shape
  could have been made apart.
- **Order numbers belong to one book.** Each browser counts from 1004, and does so again if its book
  can't be read. So orders in two books can have one number, and an order that's opened from a file
  no longer has the number on its signed confirmation.
- **Tabs need reloading after an update.** One that's still open from an older version can spoil a
  sent order.
- **Another material brings its own range, unannounced,** in place of one that the clerk entered.
- **A new order takes the open one's losses.** In a new tab, that's the oldest order in the book.
- **Enter under Covers picks the highlighted layer,** even if another's full name was typed.
- **Only a card's first page names its order.**

About runs:

- A sent order can still come to have a problem, with its customer or a quantity. It then goes on
  taking counts. A missing customer holds back every paper, since each names one. A quantity that
  would take too many blanks holds back the confirmation, but not a started run's card, which no
  quantity may change. That's the one time that an order with a problem gets a paper.
- A count can be corrected to 0 if the next is 0. The run then ends there, so that next count goes.
- A card that's printed again has the customer, pattern name, date and notes as they now stand, and
  its boxes are empty.
- The form goes on showing the blanks that its quantities would take from the start, and says so.
- A run is known by its number. So if another tab cancels run 2 and starts it afresh, a count or a
  cancelling from a tab that missed that goes to the new run 2.
- A piece that's only typed doesn't stop the order from being sent. It can then only be cleared.

The rest:

- The top of a layer's range is its limit, both when it's fired and when it's fired again.
- A service is fired together, so that its colours match. There's one plan for the whole pattern,
  and a piece stays out of any firing that has none of its layers.
- No firing is hotter than the one before it.
- Each loss is a share of the pieces that go into that stage, and is rounded up at every stage. So
  even a single tureen gets a spare for each stage that has a loss.
- A wish holds the papers back until it's met or given up.
- Two layers or two pieces with one name hold the papers back too, since the route card goes by
  names alone. Capitals, extra spaces and characters that aren't printed don't make a name
  different. In a list, a name that has a comma or an "and" is put in quotes.
- When a layer is removed, whatever covered it comes to cover what it covered, unless those two are
  a pair.
- A pair changes no firing or count, and the picture may still show its layers overlapping. One may
  lie over the other by way of a third. Taking a covering off by hand makes no pair.
- Two layers that cover each other are offered either way up, and not kept clear, even where they're
  one link of a longer circle.
- A piece that's only typed isn't saved, and doesn't come back with its order. In an emptied book,
  it's also dropped if another tab enters an order under the blank one's number.
- Order numbers aren't reused, so an order that's opened from a file gets a new one.
- Heats run from 400 to 1400 °C, a loss has one decimal place, and one shape can take up to a
  million blanks. In a figure, a comma may set off thousands or be a decimal mark. A loss may end in
  a per cent sign.

## The code

site/src/rules has the rules, with no vars or views. site/src/desk.stet has the state, and
site/src/views has the views, with their styles and their page tests. A control changes an order by
passing an `Edit` to `desk.change`. So a new control needs a case in edits.stet, and if it changes
anything that's proved to stay, a line in requests.stet. A new edit is refused for a sent order,
unless both files allow it.

The browser's own Undo goes back through every field on the page, so views/undo_keys.stet keeps it
to the one that has the cursor. A test of keys that the browser acts on starts with `real_tab()`.

A run saves its blanks and counts, but its firings are worked out afresh from the fixed layers. So a
change to how firings are planned, or losses charged, would have to keep the old way for orders that
have runs. Otherwise their cards would change, and their book might be refused. That's why a run
saves its `dial`, and one that has none goes by degrees. Take an order's firings from
`order.plan()`, which knows that.

It uses Stet's look, data_table, undo, dialog, tabs, menus, tooltips, shortcuts, combobox, toasts,
uploads and icons. These parts might have fitted, and were left out:

- **sortable,** since a layer's place in the list never overrides what it covers, and dragging would
  suggest that it does.
- **tree_view,** since a layer can cover several others, so they don't form a tree.
- **range_slider,** since heats are copied exactly from a supplier's sheet.
- **data_table for the list of layers,** since each is a small form that unfolds, or for the pairs,
  which are sentences, or for the route card's boxes, which wrap to fit the paper.
- **panes** and **zoomable,** since the plan and the plate are seen whole at one size.
- **Stet's own reading of a number field,** since outside a form it doesn't say what the field
  takes.
