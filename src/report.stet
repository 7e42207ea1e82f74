// Lays out the survey's findings. `names` are the snapshots' names, oldest first.
import printf
import unicode
import ./events { Event, total_cost }
import ./ledger { Appearance, Entry, Verdict }
import ./outlook { Block, Outlook }
import ./paths { folder_of }
import ./places
import ./recurrence
import ./scope { Scope }
import ./space { ByteCount }
import ./wording

const rows_shown = 3

fn size(bytes: Int) -> Text { printf.format_size(bytes, :decimal) }

fn copies(count: Int) -> Text { count.with_noun("copy", "copies") }

// File names may hold anything, including newlines and a terminal's escapes.
fn line(text: Str) -> Text { printf.replace_control_chars(text) + "\n" }

table SummaryRow | label: Str {
  first          | "first copies of their contents"
  empty          | "empty files"
  changed        | "real changes, to contents that were already stored"
  not_judged     | "not judged, as an earlier night couldn't be read"
  needless       | "needless"
}

table row_of(verdict: Verdict) -> SummaryRow {
  :first       => :first
  :empty       => :empty
  :changed(_)  => :changed
  :not_judged  => :not_judged
  :needless(_) => :needless
}

fn summary(entries: [Entry]) -> Text {
  var rows = List<List<Text>>()
  for row in SummaryRow.all {
    costs =
      entries.filter_map(entry => if row_of(entry.verdict) == row { entry.cost } else { none })

    if costs.size > 0 {
      rows.push([size(costs.sum()), copies(costs.size), row.label])
    }
  }

  rows.push([size(entries.sum(entry => entry.cost)), copies(entries.size), "in all"])
  unicode.format_table(rows, [:right, :right])
}

// Adds up the costs that have the same label, and lists the costliest parts.
fn breakdown(caption: Str, labeled: [(Text, Size)]) -> Text {
  var costs = Map<Text, Int>()
  for (label, cost) in labeled { costs.get_or_insert(label, 0) += cost }
  parts = costs.entry_list().sorted_by(part => -part.value)
  var rows = parts.first_items(rows_shown).map(part => {
    if parts.size == 1 { part.key } else { "{part.key} ({size(part.value)})" }
  })

  if parts.size > rows_shown {
    rest = parts[rows_shown..]
    rows.push("and {rest.size.with_commas()} more ({size(rest.sum(part => part.value))})")
  }

  fields(caption, rows)
}

fn fields(caption: Str, rows: [Text]) -> Text {
  var text = ""
  for at, row in rows {
    text += field(if at == 0 { caption } else { "" }, row)
  }

  text
}

fn field(caption: Str, text: Str) -> Text { line("   {caption.pad_end(6)} {text}") }

fn folders(listed: [Appearance]) -> Text {
  breakdown("where", listed.map(one => (wording.folder(folder_of(one.path)), one.cost)))
}

fn appearances(event: Event) -> List<Appearance> {
  event.charges.map(charge => charge.appearance())
}

fn describe(event: Event, names: [Text]) -> Text {
  cost = total_cost(event.charges)
  growth = recurrence.growth(event)
  nights = recurrence.nights_of(growth)
  rate = if nights.size > 1 and event.heading is not :once(_, _) {
    ", about {size(total_cost(growth) / nights.size)} each night it strikes"
  } else {
    ""
  }

  listed = appearances(event)
  evidence = event.charges.map(charge => (wording.evidence(charge.cause, names), charge.cost))
  line(wording.title(event))
    + field("cost", "{size(cost)} in {copies(event.charges.size)}{rate}")
    + field("when", wording.when(listed, names))
    + breakdown("what", evidence)
    + folders(listed)
}

fn describe_changes(changes: [Appearance], names: [Text]) -> Text {
  line("NOT CHARGED: Real changes, to contents that were already stored")
    + field("cost", "{size(changes.sum(change => change.cost))} in {copies(changes.size)}")
    + field("when", wording.when(changes, names))
    + folders(changes)
}

fn list_copies(listed: [Appearance], names: [Text]) -> Text {
  listed.map(one => field("copy", "{one.cost} {names[one.night]}/{one.path}")).join("")
}

// Takes just the copies that are to be counted, and the events that those are charged to.
pub fn write(
  entries: [Entry],
  ranked: [Event],
  names: [Text],
  lists_copies: Bool,
  only: Scope?,
) -> Text {
  require names.size >= 2

  place = if only is some(scope) { ", in {scope} only" } else { "" }
  var text = line("{names.size} snapshots, from {names[0]} to {names[names.size - 1]}{place}")
  text += "\n{summary(entries)}"
  if ranked.is_empty() { text += "\nNo needless copies were found.\n" }
  for at, event in ranked {
    text += "\n{at + 1}. {describe(event, names)}"
    if lists_copies { text += list_copies(appearances(event), names) }
  }

  changes = ledger.changes_among(entries)
  if not changes.is_empty() {
    text += "\n{describe_changes(changes, names)}"
    if lists_copies { text += list_copies(changes, names) }
  }

  if not ranked.is_empty() and names.size <= recurrence.times_to_recur {
    text += "\nThere are too few snapshots to tell whether a cause recurs.\n"
  }

  text
}

fn room(free: ByteCount, pace: Int) -> Text {
  if outlook.room(free, pace) is some(nights) { nights.with_noun("night") } else { "no limit" }
}

fn outlook_summary(forecast: Outlook, names: [Text]) -> Text {
  (nights, free) = (forecast.basis.nights, forecast.basis.free)
  span = if nights.count() == 1 {
    names[nights.last]
  } else {
    "from {names[nights.first]} to {names[nights.last]}"
  }

  if_cured = if forecast.pace_without_waste() is some(pace) {
    ", or {room(free, pace)} if the waste stops"
  } else {
    ""
  }

  line("OUTLOOK: {nights.count().with_noun("night")}, {span}")
    + field("stored", "{size(forecast.stored_cost)} in {copies(forecast.stored_copies)}")
    + field("pace", "{size(forecast.pace())} a night")
    + field("free", size(free))
    + field("room", "{room(free, forecast.pace())}{if_cured}")
}

fn main_places(listed: [Appearance]) -> Text {
  shares = places.find(listed)
  fields("where", shares.map(share => {
    if shares.size == 1 {
      wording.place(share)
    } else {
      "{wording.place(share)} ({size(share.cost)})"
    }
  }))
}

fn describe_block(block: Block, ranked: [Event], names: [Text], lists_copies: Bool) -> Text {
  cost = outlook.cost_of(block.entries)
  rate = if block.group is :set_aside { "" } else { ", {size(block.pace)} a night" }
  listed = block.entries.map(entry => entry.appearance())
  var text = line(wording.block_title(block.group))
    + field("cost", "{size(cost)} in {copies(listed.size)}{rate}")
    + main_places(listed)
  if block.group is :at_work(at) { text += field("fix", wording.fix(ranked[at].heading.kind())) }
  if lists_copies {
    text += list_copies(listed.sorted_by(one => (one.night, one.path[..])), names)
  }

  text
}

pub fn write_outlook(
  forecast: Outlook,
  ranked: [Event],
  names: [Text],
  lists_copies: Bool,
) -> Text {
  var text = "\n{outlook_summary(forecast, names)}"
  for block in forecast.blocks {
    text += "\n{describe_block(block, ranked, names, lists_copies)}"
  }

  missing = "most of those files are missing from {names[forecast.basis.nights.last]}"
  var closing = ""
  for at, standing in forecast.standings {
    closing += match standing {
      :stopped(night) => line("STOPPED: Event {at + 1}, last on {names[night]}")
      :unsure(night) => line("UNSURE: Event {at + 1}, last on {names[night]}, but {missing}")
      :at_work | :not_recurring => ""
    }
  }

  if closing.is_empty() { text } else { "{text}\n{closing}" }
}
