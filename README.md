# China Decoration Order

A pottery's order form for decorated dinner services. It groups colours, transfers and gilding into
kiln firings, catches a layer that a later, hotter firing would ruin, and works backward through the
expected breakage to the blanks that are needed. It prints a confirmation for the customer and a
route card for the decorating shop.

It's a web page with no server, written in Stet. Stet's pages are experimental, and this one has
only been tried in Chromium.

    stet run --watch    # serves it at http://127.0.0.1:8080
    stet test           # runs the tests, some of which need Chromium
    stet prove          # proves the claims
    stet release        # writes the site to site/dist

## Using it

It opens on an example, with links to two more that have something wrong with them.

1. Press **New order**, and enter the customer and their wishes about dishwashers and microwaves.
2. Add the layers in any order. Give each its firing range, and say which others it covers. Click a
   layer to change its material, colour or motif.
3. Add the pieces, untick any layer that a piece goes without, and set the expected losses.
4. Watch the plate and the firing plan. If the order can't be made, the form says why, and usually
   offers changes that would mend it.
5. Print the **Confirmation** and the **Route card**. Neither is issued while there's a problem.

Orders are saved in the browser as you go. The **Order book** opens, repeats and deletes them, and
saves one to a file or opens one from a file. Undo covers the open order, until you open another,
reload, or change the book in another tab.

The materials' ranges and care are illustrative figures for bone china. Correct the range and the
dishwasher rating from your supplier's sheet, since the plan is only as good as those.

## The rules that it keeps

These are proved, for every order. In site/src/rules, the claims are in firings.stet, breakage.stet,
jobs.stet and orders.stet, and harms.stet says the main ones again in other terms.

- **No layer gets more heat than its limit,** in its own firing or any later one. That holds
  anywhere in the window that's given for each firing, and the kiln's setting is inside that window.
- **Every layer is fired once,** in a firing that's hot enough for it.
- **A covering layer never comes before the one beneath it.** They share a firing only if the lower
  one can be covered before it's fired, and then it goes on first.
- **The plan has the fewest firings** that keep those three rules for the pattern as a whole, and
  layers are refused only if no plan could keep them.
- **The blanks are whole pieces that cover the order after each loss,** and one fewer wouldn't. A
  piece's losses include sorting, inspection and every firing that has one of its layers. Which
  rate goes with a stage, and that each stage is listed once and in order, are only tested.
- **An order isn't passed for the shop while a layer goes against the customer's wishes.** A piece
  counts as microwave safe only if none of its materials is listed as having metal, and as
  dishwasher safe only if each of its layers is marked so.

The rest is only tested:

- That the form and the papers show those results, and that only an order that has been passed gets
  papers. Page tests read back the firings, the charts, the counts and both papers.
- That an order with no problems gets its papers, that every refusal has an explanation and it's a
  true one, and the suggested remedies.
- Editing, Undo, saving, files, two tabs at once, and the phone and print layouts.

## What was decided where the brief is silent

- The top of a layer's range is its limit, both when it's fired and when it's fired again.
- A service is fired together, so that its colours match. There's one plan for the whole pattern,
  and a covering counts even on a piece that goes without one of the two layers. A piece stays out
  of any firing that has none of its layers.
- No firing is hotter than the one before it, and the kiln is set to the middle of its window. A
  window of under 10 °C gets a caution. The blank's own limit isn't checked.
- Each loss is a share of the pieces that go into that stage, and is rounded up at every stage. So
  even a single tureen gets a spare for each stage that has a loss.
- A wish holds the papers back until it's met or given up.
- When a layer is removed, whatever covered it comes to cover what it covered.
- A new order starts with the losses of the one that was open. Order numbers aren't reused, so an
  order that's opened from a file gets a new one.
- Heats run from 400 to 1400 °C, and one shape can take up to a million blanks.

## The code

site/src/rules has the rules, with no vars or views. site/src/desk.stet has the state, and
site/src/views has the views, with their styles and their page tests.

It uses Stet's look, data_table, undo, dialog, tabs, menus, tooltips, shortcuts, combobox, uploads
and icons. These parts might have fitted, and were left out:

- **sortable,** since a layer's place in the list never overrides what it covers, and dragging would
  suggest that it does.
- **tree_view,** since a layer can cover several others, so they don't form a tree.
- **range_slider,** since heats are copied exactly from a supplier's sheet.
- **data_table for the list of layers,** since each is a small form that unfolds.
- **panes** and **zoomable,** since the plan and the plate are seen whole at one size.
- **toasts,** since a change shows in the plan at once, and Undo is in the top bar.
