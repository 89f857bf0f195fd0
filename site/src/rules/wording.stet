// Puts lists, heats, stages, firings and counts into words. A layer's title may be singular or
// plural, so each sentence is worded to suit both.
import ./firings { Firing }
import ./jobs { Stage }
import ./layers { Layer }
import ./lots { Lot }
import ./names

// Joins items as in "red, white and blue".
pub fn joined(items: [Text]) -> Text {
  if items.size < 2 { return items.join("") }
  "{items[..items.size - 1].join(", ")} and {items[items.size - 1]}"
}

// A name such as Cup and saucer is put in quotes, or it would read as two.
pub fn listed(all: [Text]) -> Text {
  joined(all.map(name => if reads_as_several(name) { "“{name}”" } else { name }))
}

fn reads_as_several(name: Str) -> Bool {
  name.has(',') or " {names.as_read(name)} ".contains(" and ")
}

pub fn titles(layers: [Layer]) -> Text { listed(layers.map(layer => layer.title())) }

pub fn degrees(heat: Int) -> Text { "{heat}\u{a0}°C" }

pub fn degree_range(low: Int, high: Int) -> Text {
  if low == high { degrees(low) } else { "{low}–{degrees(high)}" }
}

// As in "out of sorting".
pub fn stage_name(stage: Stage) -> Text {
  match stage {
    :sorting => "sorting"
    :firing(at) => "firing {at + 1}"
    :inspection => "inspection"
  }
}

// Heads the shop's counts out of a stage.
pub fn count_heading(stage: Stage) -> Text {
  match stage {
    :sorting => "Sorted"
    :firing(at) => "Firing {at + 1}"
    :inspection => "Inspected"
  }
}

// A forecast ends at just what was ordered, while the shop may pass more or fewer.
pub fn forecast_heading(stage: Stage) -> Text {
  if stage == :inspection { "Delivered" } else { count_heading(stage) }
}

// Says what a count's field would have taken.
pub fn count_rule(lot: Lot, at: Size, was_cleared: Bool) -> Text {
  if was_cleared { return "Only the last count can be cleared." }
  match lot.range_at(at) {
    some((least, most)) =>
      "Enter a whole number, from {least.with_commas()} to {most.with_commas()}."
    none if lot.is_ended() => "None of them are left in this run."
    none => "Enter the count before it first."
  }
}

// Says why a firing couldn't be part of the one before it.
pub fn why_separate(plan: [Firing], at: Size) -> Text? {
  previous = try plan.get(at - 1)
  first = try plan[at].layers.first()
  if first.high < previous.coolest { return "Firing {at} is too hot for {first.title()}." }
  beneath = try previous.layers.first_where(it => first.covers(it) and not it.takes_cover_unfired)
  "{beneath.title()} must be fired before {first.title()} can go on."
}

// Few kilns hold their heat more closely than this, so a setting needs this much room on each side.
const least_easy_margin = 5

const narrowest_easy_window = 2 * least_easy_margin

pub fn caution(firing: Firing) -> Text? {
  // There's a caution just when a kiln that strayed by 5 °C could leave the window.
  claim (result is none) == (firing.coolest + 5 <= firing.heat() <= firing.hottest - 5)

  (down, up) = (firing.heat() - firing.coolest, firing.hottest - firing.heat())
  if down + up == 0 { return "The kiln has no room to stray in this firing." }
  if down + up < narrowest_easy_window {
    return "The kiln has little room to stray: {degrees(down)} down and {degrees(up)} up."
  }

  if down < least_easy_margin { return close_to("bottom") }
  if up < least_easy_margin { return close_to("top") }
  none
}

fn close_to(end: Str) -> Text { "The kiln is set close to the {end} of its window." }
