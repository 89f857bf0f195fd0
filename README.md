# China Decoration Order

This is a pottery's order form for decorated dinner services. A clerk enters the pieces, and the
layers of colour, transfer and gilding that go on them. The page groups the layers into kiln
firings, and catches any that a later, hotter firing would ruin. It works backward through the
expected breakage to the blanks, which are the plain pieces to start with.

It then prints two papers: a confirmation for the customer, and a route card for the decorating
shop. It follows the order through the shop, and makes up what breaks.

## Starting it

It's a web page with no server, written in Stet. Stet's pages are experimental, and this one has
only been tried in Chromium.

    stet run --watch    # serves it at http://127.0.0.1:8080
    stet test           # runs the tests, some of which need Chromium
    stet prove          # proves the claims
    stet release        # writes the site to site/dist

It opens on an example order, with links to two more that have something wrong with them. Orders are
saved in the browser as you go.

## An order from start to finish

Lady Grey wants twelve chargers in blue and gold. Start from a first visit.

1. Press **New order**, and type `Lady Grey` as the name. She has no wishes about dishwashers or
   microwaves, so leave those boxes empty.
2. Press **Add a layer**, choose Burnish gold, and name it `Gold`. Add an In-glaze colour, and name
   it `Blue`. Layers can be added in any order, and each starts with its material's firing range.
3. Type `Gold` under Blue's **Covers**, and press Tab.
4. Under **Pieces**, type `Charger`, leave the quantity at 12, and press **Add piece**.
5. The form now has one problem, "Firing Blue would ruin Gold". Press **Put Gold over Blue
   instead**. There are then two firings, at 1040 and 760 °C. Under **Expected breakage**, 16 blanks
   fall to 15, 14, 13 and 12.
6. Open the **Confirmation** and the **Route card**, and print each.
7. Open the **Shop** sheet, and press **Send to the shop**. That starts run 1.
8. The shop has a bad firing. Enter `16` under Sorted and `10` under Firing 1, with Tab after each.
   Now 8 chargers are expected, and 4 are short.
9. Press **Start a make-up run**, and open the **Route card**. Run 2's card has "Charger × 8".

In a real order, also untick any layer that a piece goes without, and set the works' own losses.
Click a layer to change its material, colour or motif. The materials' ranges and care are
illustrative figures for bone china. Correct the range and the dishwasher rating from your
supplier's sheet, since the plan is only as good as those.

## What is proved, and what is only tested

The three promises that matter most are proved for every order:

- **No layer gets more heat than its limit,** which is the top of its range, in its own firing or
  any later one. That holds anywhere in each firing's window, which is the heat that the kiln must
  reach and the heat that it must never pass. The kiln's setting is inside that window.
- **A covering layer never comes before the one beneath it.** They share a firing only if the lower
  one can be covered before it's fired, and then it goes on first.
- **The blanks are whole pieces that cover the order after each loss,** and one fewer wouldn't.

So are most of the rules for planning, changing and making up an order, and the next section says
which. The proofs go by the order as it's saved, and are about this version of the page. They don't
rule out a panic, which is an error that stops the page from finishing a step.

What the page does with those rules is only tested:

- Each control asks for the edit that its label says, and the browser keeps it.
- The form and the papers show the proved results, and only an order that's ready or sent gets
  papers. The tests read back the firings, the charts, the figures and both papers.
- The keys, the fields, Undo's steps and the warnings work as described below. So does a tab that
  has missed another's changes.
- The papers have the date of issue, and the page fits a phone and a printed sheet.

## The rules

In these rules, the **forecast** is the number of pieces that should come through each stage, and a
**count** is the number that the shop found did.

### Firings

A service is fired together, so that its colours match, and there's one plan for the whole pattern.
No firing is hotter than the one before it. These rules are proved:

- Every layer goes on for just one firing, and that's hot enough for it.
- The plan has the fewest firings that keep that rule and the promises about heat and coverings.
  Layers are refused only if no plan could keep them.
- Layers that are refused always get a reason, and a true one: a range that's upside down, a circle
  of coverings, or a chain whose top needs more heat than its bottom can stand.
- The kiln is set to the multiple of 10 °C that's nearest the exact middle of the window, or the
  cooler of two that are equally near. Those steps never change a firing's layers or its window.
- A window with no multiple of 10 in it is set to its middle, rounded down to the degree. So 781 to
  788 is fired at 784, since 780 would underfire a layer and 790 would burn one. The order still
  gets its papers.
- A firing gets a caution just when its setting is less than 5 °C from an end of its window.

The wording of reasons and cautions is only tested. A window of under 10 °C always gets a caution,
which gives the room on each side of the setting, as in "9 °C down and 0 °C up", or says that
there's none. A wider one's caution says which end is close. None promises more room than there is,
and that test tries every window.

### Losses

These rules are proved:

- A piece is charged for sorting, for each firing that has one of its layers, and for inspection,
  once each and in that order. It stays out of the other firings.
- A firing that's set to 1000 °C or more is charged the hard rate, and any other the enamel rate.
- Each loss is a share of the pieces that go into that stage, and is rounded up. So even a single
  tureen gets a spare for each stage that has a loss.

### Problems and papers

These rules are proved:

- An order is ready for its papers and the shop just when it has no problems. That's when its layers
  can be fired and meet the customer's wishes, no piece would take over a million blanks on that
  plan, no two layers or two pieces have one name, every layer is on some piece, and nothing is
  missing: the customer, a layer, a piece, a piece's name or a cypher's letters.
- Until the order is sent, the papers have the same firings, settings and forecast as the form.
- A piece is called microwave safe only if none of its materials has metal, which all gilding but
  mica gold does. It's called dishwasher safe only if each of its layers is marked so. The advice on
  care calls the whole service safe just when every layer is.

These are only tested:

- The form names the right problem when it isn't about the firings, and usually offers remedies that
  help. A press takes only the remedy that it's on. A wish can be met or given up.
- The route card goes by names alone, and capitals, extra spaces and characters that aren't printed
  don't make a name different. In a list, a name that has a comma or an "and" is put in quotes, so
  that the list can be read in only one way.
- Each stage on the card has a box for each piece's "Good pieces out".

### Layers that are kept clear

The remedy **Keep A clear of B** takes that covering away, and lists the two under the layers as a
pair that mustn't overlap. A pair changes no firing or forecast, and the picture may still show its
layers overlapping. One may lie over the other by way of a third. These rules are proved:

- Two layers are never both a pair and listed as one directly covering the other.
- Only that remedy makes a pair, so taking a covering off by hand makes none. A pair lasts until
  it's dropped, either layer is removed, or one is said to cover the other, by hand or by a remedy.
  Dropping it brings no covering back.
- Both papers have a pair just while some piece has both layers, and the route card has it under
  each of the two.

Two layers that cover each other are offered either way up, and not kept clear, even where they're
one link of a longer circle. That's only tested.

### Changing an order

These rules are proved, for the parts of an order that no run has fixed:

- No two layers or two pieces have one id, and nothing names a layer that isn't there, whatever
  edits, remedies and Undo have been through.
- A covering, a heat, a dishwasher rating, an unticked layer, a quantity, a wish or a loss changes
  only by an edit or a remedy that names it, and then as that asks. So do the customer's details,
  the notes, and a layer's name and looks. The next two rules are the exceptions.
- Another material brings its own range and rating, and may bring its colour. The layer then can't
  be covered before it's fired, until that's ticked again. That holds whether it's changed by hand
  or by a remedy. Choosing the same material changes nothing.
- When a layer is removed, whatever covered it comes to cover what it covered, unless those two are
  a pair.
- An edit is made to the order as it's saved, or dropped if that's been deleted, and leaves the
  other orders alone. Undo and Redo are refused if the saved order isn't the one on the screen.

### Runs

Sending an order starts run 1, with the route card's blanks, and each later run makes up what's
short. These rules are proved:

- The next run can start just when the order has no problem and some piece is short. It has only the
  short pieces. It leaves none expected short, and one blank fewer of any piece in it would.
- While an order has a run, only its customer, pattern name, date, notes and quantities can be
  edited, from any tab. It keeps the settings that the form had when it was sent.
- A run keeps its pieces and blanks until it's cancelled whole. Only the latest can be, while it has
  no counts, and its number is then free.
- Counts are the good pieces out of each stage, entered in the order of the piece's route. Each is a
  whole number from 0 up to the count before it, or the blanks, and a 0 ends that piece's run.
  Entering one changes no other piece or run.
- A count can be corrected, though not to below the next, and only the last can be cleared. If it's
  corrected to 0, the 0 after it goes.
- What's expected of a piece is its last count in each run, or its blanks, less the stated loss of
  each stage still to come. What's counted out of inspection is packed.
- An order with a run and no problem is "Complete" once every quantity is packed, "Short" while any
  piece is short, and otherwise "In the shop".
- A run's card has the order's own firings, with their numbers, settings and windows, and just that
  run's pieces and blanks, whatever the quantities have become. It has a layer or a stage just if
  one of those pieces does, and its pairs go by those pieces.
- No edit makes runs or counts that a file or a book would be refused for.

These are only tested:

- The Short and Spare columns set what's expected against the quantity as it now stands.
- Every run gets a card, and the confirmation never mentions runs. A card that's printed again has
  the customer, pattern name, date and notes as they now stand, and its boxes are empty.
- The form shows as fixed just what a run fixes. It goes on showing the blanks that its quantities
  would take from the start, and says so.
- Runs and counts follow Undo and reloading, and Undo takes a run back whole.
- A sent order can still come to have a problem, with its customer or a quantity, and it then goes
  on taking counts. A missing customer holds back every paper, since each names one. A quantity that
  would take too many blanks holds back the confirmation, but not a started run's card. That's the
  one time that an order with a problem gets a paper.
- An order that was sent before the steps of 10 °C came in keeps its old settings, and the losses
  that go with them. So do its make-up runs, and its copy in a file. It takes the steps if run 1 is
  cancelled, and a repeat of it has them. The old settings are proved to be the middle of each
  window, rounded down to the degree.

A run is known by its number. So if another tab cancels run 2 and starts it afresh, a count or a
cancelling from a tab that missed that goes to the new run 2.

### The order book and files

The **Order book** opens, repeats and deletes orders, and saves one to a file or opens one from a
file. These rules are proved:

- Within one book, order numbers are distinct and aren't reused.
- A file gives back the order that was saved in it, and that's entered under a new number with the
  same details, date, notes, layers, pairs, pieces, wishes, losses and runs. That leaves out an
  order whose ids were put beyond 0 to 4,294,967,295 by editing the browser's storage.
- No order is deleted until the clerk has said yes to a question. This proof relies on Stet's
  experimental model of a page.

A file or a saved book is checked each time that it's read, and is refused whole if it fails:

- It has to keep the rules on ids, pairs, order numbers and the ranges of its figures. A field
  that's been cut out by hand gets its default, if it has one, so a layer with no material becomes
  an enamel. A book or a file from before there were pairs or runs opens with none.
- Run 1 has to have every piece, and each later run some, once each. Their blanks are the fewest for
  what they were to deliver, their counts keep the rules and fit the route, and the order has no
  problem but with its customer or a quantity. Either all go in steps of 10 °C, or none does.

These are only tested:

- Deleting takes the right order, and the whole book is never replaced.
- A repeat has no "Wanted by" and no runs, and keeps all the rest.
- If the saved book can't be read, the page starts again from the examples, and the order book
  offers the old one's text as a file.
- If saving fails, a warning stays until it works again, and the papers can still be printed.

## Fields and keys

A figure, a count or a typed date is saved when you press Enter or leave its field, a typed covering
when you leave its field, and a piece when you press **Add piece**. The browser asks before a reload
would lose any of those.

If an entry is refused, the old one stays. A message for that field says so until it's mended or
dismissed, or the page is reloaded. A count, a date or a typed covering also gets a message if
another tab's change keeps it from being saved.

**Figures** are checked against their ranges as they're entered. Heats run from 400 to 1400 °C, and
are entered to the degree. A loss has one decimal place, and may end in a per cent sign. A comma may
set off thousands or be a decimal mark.

**Wanted by** has to be a whole date, in the years 1000 to 9999. Emptying the whole field removes
the date, and one from the calendar is saved at once. One Undo takes back a whole change.

Under **Covers**, pick a layer from the list, or type its full name and leave the field. A pick
takes only what's picked. In a typed name, capitals and extra spaces don't matter, but it has to
name exactly one other layer. Anything else that isn't blank is cleared, and a message says that no
covering was added. Making a covering in that field mends that.

**A piece that's only typed** isn't saved. It stays in the form until another order is opened, and
never comes back or passes to another order. In an emptied book, it's also dropped if another tab
enters an order under the blank one's number. While it has a name, a warning above each paper and
the Shop sheet says that it isn't added. That isn't printed, and holds nothing back, so the order
can still be sent. The piece can then only be cleared.

**Tab** goes from a typed count to the next count's field, as the sheet stands once that count is
taken or cleared, and on into the next run. Shift+Tab goes to the one before. With nothing typed,
they also stop at the buttons between runs.

**Undo** covers the open order, until you open another, reload, or change the book in another tab.
Ctrl+Z and Ctrl+Shift+Z do what the Undo and Redo buttons do, and otherwise never change a field
that you aren't in. While a field is being typed in, they undo and redo only that typing, until it's
entered or left. A date's typing can be undone, but not redone. In the letterhead and the order
book, they change no order.

## Limits that the owner has accepted

- **The book is kept whole in the browser's storage.** A browser that's killed can lose about a
  minute of changes, and then use those orders' numbers again. If two tabs save within a few
  milliseconds, one change is lost.
- **The blank's own heat limit isn't checked.** A range of 1020 to 1400 °C is fired at 1210.
- **A covering counts even when no piece has both layers.** So an order can be refused, with a
  reason that says that both would be on the ware, although each shape could have been made apart.
- **Order numbers belong to one book.** Each browser counts from 1004, and does so again if its book
  can't be read. So orders in two books can have one number, and an order that's opened from a file
  no longer has the number on its signed confirmation.
- **Every tab needs reloading after an update.** One that's still open from an older version can
  change a sent order's settings, or lose its runs.
- **Nothing warns that another material has replaced a range** that the clerk entered.
- **A new order takes the open one's losses.** In a new tab, that's the oldest order in the book.
- **Enter under Covers picks the highlighted layer,** even if another's full name was typed.
- **Only a card's first page names its order.**

## The code

site/src/rules has the rules, with no vars or views. What's asked of them is written out in
soundness.stet, routes.stet, readiness.stet, requests.stet and shop_requests.stet, and the claims
are on the code that has to meet it. harms.stet says the main ones again in other terms.
site/src/desk.stet has the state, and site/src/views has the views and their styles.

- A control changes an order by passing an `Edit` to `desk.change`. So a new control needs a case in
  edits.stet, and if it changes anything that's proved to stay, a line in requests.stet. A new edit
  is refused for a sent order, unless both files allow it.
- A field that's saved when it's left starts from views/entered_field.stet, and learns from
  `desk.try_change` whether its entry was saved.
- views/undo_keys.stet decides who gets Ctrl+Z, and desk.stet which changes make one step.
- Each check on an order is in problems.stet, and each stage's wording is in wording.stet.
- A run saves its blanks and counts, but its firings are worked out afresh from the fixed layers. So
  a change to how firings are planned, or losses charged, would have to keep the old way for orders
  that have runs. Otherwise their cards would change, and their book might be refused. That's why a
  run saves its `dial`, and one that has none goes by degrees. Take an order's firings from
  `order.plan()`, which knows that.

A view's tests are beside it, and those that cross several views are in site/src. They share
views/steps.tests and views/readings.tests. A test of keys that the browser acts on starts with
`real_tab()`, and runs in Chromium. worked_example.tests plays the example above. Three files play
random sessions against plain models of their own: clerk.tests judges the printed route card by the
brief alone, pairs.tests checks what both papers say about pairs, and shop_sessions.tests plays the
Shop sheet in two tabs.

The page uses Stet's look, data_table, undo, dialog, tabs, menus, tooltips, shortcuts, combobox,
toasts, uploads and icons. These parts might have fitted, and were left out:

- **sortable,** since a layer's place in the list never overrides what it covers, and dragging would
  suggest that it does.
- **tree_view,** since a layer can cover several others, so they don't form a tree.
- **range_slider,** since heats are copied exactly from a supplier's sheet.
- **data_table for the list of layers,** since each is a small form that unfolds, or for the pairs,
  which are sentences, or for the route card's boxes, which wrap to fit the paper.
- **panes** and **zoomable,** since the plan and the plate are seen whole at one size.
- **Stet's own reading of a number field,** since outside a form it doesn't say what the field
  takes.
